// The course as the server sent it, and what the screens work out from that.
import ../../share/calendar { Calendar }
import ../../share/syllabus { FirstWeeks, Placement, is_by, is_known_by }
import ../../src/course { Course, Phrase, Word }
import ../../src/departments { Department }
import ./dictionary { Dictionary }

pub type Plan {
  pub readonly course: Course,
  pub readonly firsts: FirstWeeks,
  words: Map<Text, Word>,
}
  claim every word: Text {
    every week: Int {
      is_known_by(@firsts, word, week) == is_met_by(@course, word, week)
    }
  }
  claim every id, word in @words { word.id == id }

// The page's claims are in these terms, which read nothing but the phrases that it was sent.
pub spec fn is_met_by(sent: Course, word: Text, week: Int) -> Bool {
  any phrase in sent.phrases { phrase.word_ids.has(word) and is_by(phrase.week, week) }
}

pub spec fn is_new_in(sent: Course, word: Text, week: Int) -> Bool {
  is_met_by(sent, word, week) and not is_met_by(sent, word, week - 1)
}

// This is true of each phrase that the server sends, as `course.get` claims.
pub spec fn Plan.has_once(self, phrase: Phrase) -> Bool {
  @course.phrases.has(phrase) and every it in @course.phrases { it.id != phrase.id or it == phrase }
}

pub fn Plan.new(sent: Course) -> Plan {
  claim result.course == sent

  Plan {
    course: sent,
    firsts: syllabus.first_weeks(sent.phrases.filter_map(phrase => placement(phrase, phrase.week))),
    words: Map.of(sent.words, word => (word.id, word)),
  }
}

fn placement(phrase: Phrase, week: Int?) -> Placement? {
  Placement { week: try week, words: phrase.word_ids }
}

pub fn Plan.firsts_if_moved(self, phrase_id: Str, to: Int?) -> FirstWeeks {
  claim every word: Text {
    every week: Int {
      is_known_by(result, word, week) == any it in @course.phrases {
        it.word_ids.has(word) and is_by(if it.id == phrase_id { to } else { it.week }, week)
      }
    }
  }

  syllabus.first_weeks(
    @course.phrases.filter_map(it => placement(it, if it.id == phrase_id { to } else { it.week }))
  )
}

// One of several moves. `to` is none for the waiting list.
pub data Step { key phrase_id: Text, to: Int? }

pub fn Plan.firsts_after(self, steps: [Step]) -> FirstWeeks {
  claim every word: Text {
    every week: Int {
      is_known_by(result, word, week) == any it in @course.phrases {
        it.word_ids.has(word) and is_by(week_after(it, steps), week)
      }
    }
  }

  syllabus.first_weeks(@course.phrases.filter_map(it => placement(it, week_after(it, steps))))
}

fn week_after(phrase: Phrase, steps: [Step]) -> Int? {
  claim if steps.all(it => it.phrase_id != phrase.id) {
    result == phrase.week
  } else {
    any it in steps { it.phrase_id == phrase.id and it.to == result }
  }

  step = steps.first_where(it => it.phrase_id == phrase.id) else return phrase.week
  step.to
}

// This is none once the phrase has been deleted.
pub fn Plan.phrase(self, id: Str) -> Phrase? { @course.phrases.first_where(it => it.id == id) }

pub fn Plan.word(self, id: Str) -> Word {
  claim result.id == id

  @words.get(id) else panic("a phrase's words exist")
}

pub fn Plan.department(self, id: Str) -> Department {
  @course.departments.first_where(it => it.id == id) else panic("a phrase's department exists")
}

pub fn Plan.dictionary(self) -> Dictionary {
  Dictionary(@course.words, @course.phrases.flat_map(phrase => phrase.links))
}

pub fn Plan.calendar(self) -> Calendar {
  Calendar { week_count: @course.settings.week_count, taught_count: @course.lessons.size }
}

// The first week that hasn't been taught.
pub fn Plan.next_week(self) -> Int { @course.lessons.size + 1 }

pub fn Plan.is_taught(self, week: Int?) -> Bool { week is some(number) and number < @next_week() }

// Those of a phrase's words that are new in its week. For one that's waiting, they're the words
// that no week teaches.
pub fn Plan.new_word_ids(self, phrase: Phrase) -> List<Text> {
  claim every id: Text {
    result.has(id) == (phrase.word_ids.has(id) and @firsts.get(id) == phrase.week)
  }

  phrase.word_ids.filter(id => @firsts.get(id) == phrase.week)
}

// Where a phrase has got to. The first three are waiting for a week.
pub type Standing =
  | unlinked
  | costs(word_count: Int)  // It has words that no week teaches.
  | free(from_week: Int?)   // This is none if no week is left for it, until one is added.
  | planned(week: Int)
  | taught(week: Int)

pub fn Plan.standing(self, phrase: Phrase) -> Standing {
  // It's called free in just the open weeks by which staff have met all its words.
  claim every week: Int {
    (result is :free(some(from)) and from <= week <= @course.settings.week_count)
      == (phrase.week is none
        and not phrase.word_ids.is_empty()
        and @course.lessons.size < week <= @course.settings.week_count
        and every word in phrase.word_ids { is_met_by(@course, word, week) })
  }

  claim match result {
    :unlinked => phrase.week is none and phrase.word_ids.is_empty()
    :costs(count) => phrase.week is none
      and count > 0
      and count == phrase.word_ids.count(word => @firsts.get(word) is none)
    :free(some(from)) => from <= @course.settings.week_count
    :free(none) => phrase.week is none
      and not phrase.word_ids.is_empty()
      and every word in phrase.word_ids { @firsts.has(word) }
    :planned(week) => phrase.week == week and week > @course.lessons.size
    :taught(week) => phrase.week == week and week <= @course.lessons.size
  }

  if phrase.week is some(week) {
    return if @is_taught(week) { :taught(week) } else { :planned(week) }
  }

  if phrase.word_ids.is_empty() { return :unlinked }
  if syllabus.free_from(@firsts, phrase.word_ids, @next_week()) is some(week) {
    return :free(if week <= @course.settings.week_count { week } else { none })
  }

  :costs(syllabus.unplanned(@firsts, phrase.word_ids).size)
}
