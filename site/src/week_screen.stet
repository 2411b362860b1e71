// One week as a lesson sheet, for the tutor to teach from and for staff to take away.
import calls
import icons { Icon }
import widgets/dialog
import ../../share/russian
import ../../src/course
import ../../src/teaching { Sheet }
import ./labels { DepartmentBadge, MarkedRussian, PhraseLink, WordChips }
import ./layout { Shell }
import ./plan { Plan }
import ./week_parts { MakeRoomLink, Meter, WeekStatus }
import ./weeks { Week }

view WeekScreen(number: Int) at "/weeks/{number}" in Shell {
  live sent = await Server.course.get()
  live plan = Plan(@sent)

  <title>"Week {number}"</title>
  if @plan.calendar().why_missing(number) is some(why) {
    <h1>{why}</h1>
    <a href="/">"Go to the course"</a>
  } else {
    week = Week(@plan, number)
    <WeekHeader plan={@plan} week={week}/>
    <NewWords week={week}/>
    <div class="board">
      <WeekPhrases plan={@plan} week={week}/>
      <aside class="stack">
        <MetWords plan={@plan} week={week}/><FreeHere plan={@plan} week={week}/>
      </aside>
    </div>
  }
}

view WeekHeader(plan: Plan, week: Week) {
  <header>
    <div class="row">
      <h1>"Week {week.number}"</h1><WeekStatus week={week}/><MakeRoomLink plan={plan} week={week}/>
    </div>
    <div class="row screen-only">
      if week.number > 1 {
        <a class="button ghost icon" href="/weeks/{week.number - 1}" aria-label="Previous week">
          <Icon name={icons.chevron_left}/>
        </a>
      }
      if week.number < plan.course.settings.week_count {
        <a class="button ghost icon" href="/weeks/{week.number + 1}" aria-label="Next week">
          <Icon name={icons.chevron_right}/>
        </a>
      }
      if not week.phrases.is_empty() {
        <a class="button" href="/weeks/{week.number}/practice">
          <Icon name={icons.layers}/>"Practice"
        </a>
      }
      <button class="wide-only" on.click={Window.print()}>
        <Icon name={icons.printer}/>"Print"
      </button>
      if week.is_next and plan.course.rights.is_tutor { <MarkButton plan={plan} week={week}/> }
    </div>
  </header>
  if week.excess() > 0 {
    <p class="alert danger">
      "This week has too many new words to be marked as taught. A head can postpone a phrase, or the tutor can raise the limit."
    </p>
  }
}

view MarkButton(plan: Plan, week: Week) {
  live decision = calls.deciding_on(Sheet {
    week: week.number,
    limit: week.limit,
    phrases: week.phrases,
    words: week.phrases.flat_map(phrase => phrase.word_ids).map(id => plan.word(id)),
  })

  <button
    class="primary"
    disabled={week.excess() > 0}
    on.click={
      question = "Mark week {week.number} as taught?"
      detail = "Its phrases and their words will be locked. This can't be undone."
      if await dialog.confirm(question, detail, accept: "Mark it") {
        await Server.teaching.mark_taught(@decision.seen)
      }
    }
  >
    <Icon name={icons.check}/>"Mark as taught"
  </button>
}

view NewWords(week: Week) {
  <section class="stack">
    <div class="row"><h2>"New words"</h2><Meter week={week}/></div>
    if week.new_words.is_empty() { <p class="muted">"This week introduces no words."</p> }
    <ul class="word-cards">
      for new in week.new_words key new.word.id {
        <li class="tinted color-{new.department.color}">
          <p lang="ru">{new.word.spelling}</p>
          <p class="sound">{russian.in_turkish_letters(new.word.spelling)}</p>
          <p>{new.word.meaning}</p>
        </li>
      }
    </ul>
  </section>
}

view WeekPhrases(plan: Plan, week: Week) {
  <div class="stack">
    <h2>"Phrases"</h2>
    if week.phrases.is_empty() {
      <p class="empty">"No department has placed a phrase in this week."</p>
    }
    <ul class="phrases sheet-phrases">
      for phrase in week.phrases.sorted_by(phrase => phrase.department_id) {
        <li>
          <div class="phrase">
            <a lang="ru" href="/phrases/{phrase.id}">
              <MarkedRussian plan={plan} phrase={phrase}/>
            </a>
            <p class="sound">{russian.in_turkish_letters(phrase.wording.russian)}</p>
          </div>
          <div class="phrase">{phrase.wording.meaning}<small>{phrase.wording.note}</small></div>
          <div class="owner">
            <DepartmentBadge department={plan.department(phrase.department_id)}/>
          </div>
        </li>
      }
    </ul>
  </div>
}

// The words in this week's phrases that an earlier week introduces.
view MetWords(plan: Plan, week: Week) {
  live used = Set.of(week.phrases.flat_map(phrase => phrase.word_ids))
  live met =
    plan.course.words.filter(word => @used.has(word.id) and plan.firsts.get(word.id) != week.number)

  if not @met.is_empty() {
    <h2>"Already met"</h2>
    for earlier in 1..week.number key earlier {
      words = @met.filter(word => plan.firsts.get(word.id) == earlier)
      if words.is_empty() { continue }
      <div class="met">
        <a href="/weeks/{earlier}">"In week {earlier}"</a><WordChips words={words}/>
      </div>
    }
  }
}

view FreeHere(plan: Plan, week: Week) {
  live free = plan.course.phrases.filter(
    phrase => plan.standing(phrase) is :free(some(from)) and from <= week.number
  )

  if not @free.is_empty() {
    <div class="free-phrases screen-only">
      <h3>"These would come free"</h3>
      <p class="muted">"They're waiting, and would add no word to this week."</p>
      <ul class="phrases">
        for phrase in @free {
          <li>
            <PhraseLink plan={plan} phrase={phrase}/>
            <DepartmentBadge department={plan.department(phrase.department_id)}/>
          </li>
        }
      </ul>
    </div>
  }
}
