// The small pieces that every screen shows phrases with.
import ../../share/russian
import ../../src/course { Phrase, Word }
import ../../src/departments { Department }
import ./plan { Plan, Standing }

// A phrase with its new words marked, over its meaning.
pub view PhraseLink(plan: Plan, phrase: Phrase) {
  <div class="phrase">
    <a lang="ru" href="/phrases/{phrase.id}"><MarkedRussian plan={plan} phrase={phrase}/></a>
    <small>{phrase.wording.meaning}</small>
  </div>
}

pub view MarkedRussian(plan: Plan, phrase: Phrase) {
  live new_ids = plan.new_word_ids(phrase)
  live new_forms = phrase.links.filter(link => @new_ids.has(link.word_id)).map(link => link.form)
  live color = plan.department(phrase.department_id).color

  for index, piece in russian.pieces(phrase.wording.russian) key index {
    if piece.is_word and @new_forms.has(russian.form_key(piece.form())) {
      <mark class="color-{@color}">{piece.text}</mark>
    } else {
      {piece.text}
    }
  }
}

pub view WordChips(words: [Word]) {
  <ul class="words outlined">
    for word in words {
      <li lang="ru" data-tip={word.meaning}>{word.spelling}</li>
    }
  </ul>
}

pub view DepartmentBadge(department: Department) {
  <span class="badge tinted color-{department.color}">{department.name}</span>
}

// The departments whose phrases use a word in its first week.
pub view Introducers(plan: Plan, word_id: Str) {
  week = plan.firsts.get(word_id) else return
  using = plan.course.phrases.filter(phrase => phrase.week == week and phrase.word_ids.has(word_id))

  <span class="row">
    for department in plan.course.departments
        if using.any(it => it.department_id == department.id) {
      <DepartmentBadge department={department}/>
    }
  </span>
}

pub view FirstWeek(week: Int?) {
  if week is some(number) {
    <a href="/weeks/{number}">"Week {number}"</a>
  } else {
    <span class="muted">"In no week"</span>
  }
}

pub view StandingBadge(standing: Standing) {
  match standing {
    :unlinked => <span class="status warning">"With the tutor"</span>
    :costs(count) => <span class="status">"Needs {new_word_count(count)}"</span>
    :free(some(week)) => <span class="status success">"Free from week {week}"</span>
    :free(none) => <span class="status success">"Free once a week is added"</span>
    :planned(week) => <span class="status primary">"In week {week}"</span>
    :taught(week) => <span class="status muted">"Taught in week {week}"</span>
  }
}

pub fn new_word_count(count: Int) -> Text { count.with_noun("new word", "new words") }
