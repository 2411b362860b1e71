// What each week of the course really introduces.
import time
import ../../src/course { Phrase, Word }
import ../../src/departments { Department }
import ./plan { Plan }

// `department` is that of the first of the week's phrases that has the word.
pub data NewWord { word: Word, department: Department }

pub data Week {
  key number: Int,
  day: time.Date?,
  marked_at: Moment?,
  is_next: Bool,
  limit: Int,
  phrases: List<Phrase>,
  new_words: List<NewWord>,
}

pub fn Week.new(plan: Plan, number: Int) -> Week {
  settings = plan.course.settings
  lesson = plan.course.lessons.get(number - 1)
  phrases = plan.course.phrases.filter(phrase => phrase.week == number)
  Week {
    number,
    day: settings.starts_on?.plus_days(7 * (number - 1)),
    marked_at: lesson?.marked_at,
    is_next: number == plan.next_week(),
    limit: lesson?.limit else settings.limit,
    new_words: new_words_in(plan, phrases),
    phrases,
  }
}

fn new_words_in(plan: Plan, phrases: [Phrase]) -> List<NewWord> {
  var listed = Set<Text>(), found = List<NewWord>()
  for phrase in phrases {
    department = plan.department(phrase.department_id)
    for id in plan.new_word_ids(phrase) {
      if listed.add(id) { found.push(NewWord { word: plan.word(id), department }) }
    }
  }

  found
}

pub fn all(plan: Plan) -> List<Week> {
  List.filled_by(plan.course.settings.week_count, index => Week(plan, index + 1))
}

pub fn Week.is_taught(self) -> Bool { @marked_at is not none }

// By how many words it's over the limit.
pub fn Week.excess(self) -> Int { max(0, @new_words.size - @limit) }

pub fn Week.tally(self) -> Text {
  "{@new_words.size} of {@limit.with_noun("new word", "new words")}"
}
