// What each week of the course really introduces.
import time
import ../../share/sets
import ../../share/syllabus
import ../../src/course { Phrase, Word }
import ../../src/departments { Department }
import ./plan { Plan, is_new_in }

// `department` is that of the first of the week's phrases that has the word.
pub data NewWord { word: Word, department: Department }

pub data Week {
  key number: Int,
  day: time.Date?,
  marked_at: Moment?,
  is_next: Bool,
  limit: Int,
  phrases: List<Phrase>,
  new_words: List<NewWord>,
}

pub fn Week.new(plan: Plan, number: Int) -> Week {
  claim every id: Text {
    lists(result.new_words, id) == is_new_in(plan.course, id, number)
  }

  // So it lists no word twice, and shows the count that the limit goes by.
  claim result.new_words.size == syllabus.new_in(plan.firsts, number).size()

  settings = plan.course.settings
  lesson = plan.course.lessons.get(number - 1)
  phrases = plan.course.phrases.filter(phrase => phrase.week == number)
  new_words = new_words_in(plan, phrases)
  prove every id: Text {
    (plan.firsts.get(id) == number) == is_new_in(plan.course, id, number)
  }

  prove every id: Text { brings(plan, phrases, id) == (plan.firsts.get(id) == number) }
  proof sets.size_from_list(new_words.map(new => new.word.id), syllabus.new_in(plan.firsts, number))
  Week {
    number,
    day: settings.starts_on?.plus_days(7 * (number - 1)),
    marked_at: lesson?.marked_at,
    is_next: number == plan.next_week(),
    limit: lesson?.limit else settings.limit,
    phrases,
    new_words,
  }
}

fn new_words_in(plan: Plan, phrases: [Phrase]) -> List<NewWord> {
  claim result.all_distinct(new => new.word.id)
  claim every id: Text { lists(result, id) == brings(plan, phrases, id) }

  var listed = Set<Text>(), found = List<NewWord>()
  for done, phrase in phrases {
    invariant every id: Text { listed.has(id) == brings(plan, phrases[..done], id) }
    invariant every id: Text { listed.has(id) == lists(found, id) }

    department = plan.department(phrase.department_id)
    ids = plan.new_word_ids(phrase)
    for at, id in ids {
      invariant every it: Text {
        listed.has(it) == (brings(plan, phrases[..done], it) or ids[..at].has(it))
      }

      invariant every it: Text { listed.has(it) == lists(found, it) }

      if listed.add(id) { found.push(NewWord { word: plan.word(id), department }) }
    }
  }

  found
}

spec fn lists(words: [NewWord], id: Text) -> Bool {
  any new in words { new.word.id == id }
}

spec fn brings(plan: Plan, phrases: [Phrase], id: Text) -> Bool {
  any phrase in phrases {
    phrase.word_ids.has(id) and plan.firsts.get(id) == phrase.week
  }
}

pub fn all(plan: Plan) -> List<Week> {
  List.filled_by(plan.course.settings.week_count, index => Week(plan, index + 1))
}

pub fn Week.is_taught(self) -> Bool { @marked_at is not none }

// By how many words it's over the limit.
pub fn Week.excess(self) -> Int { max(0, @new_words.size - @limit) }

pub fn Week.tally(self) -> Text {
  "{@new_words.size} of {@limit.with_noun("new word", "new words")}"
}
