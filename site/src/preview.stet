// What a move would do, worked out before anyone makes it.
import ../../share/syllabus { Shift, count_in }
import ../../src/course { Phrase, Word }
import ../../src/moves { Move }
import ./plan { Plan }

// An open week that a phrase might go to, and how many new words that would add to it.
pub data Destination { key week: Int, added: Int, fits: Bool }

pub fn destinations(plan: Plan, phrase: Phrase) -> List<Destination> {
  var found = List<Destination>()
  for week in plan.next_week()..=plan.course.settings.week_count {
    word_count = count_in(plan.firsts_if_moved(phrase.id, week), week)
    added = word_count - count_in(plan.firsts, week)
    found.push(Destination {
      week,
      added,
      fits: added <= 0 or word_count <= plan.course.settings.limit,
    })
  }

  found
}

// A week that would gain these words, or lose them. One move never makes a week do both.
// `needed_by` has the week's other phrases that use the words it gains.
pub data WeekChange {
  key week: Int,
  count_before: Int,
  count_after: Int,
  words: List<Word>,
  needed_by: List<Phrase>,
}

// `dropped` has the words that no week would teach any more.
pub data Preview { move: Move, changes: List<WeekChange>, dropped: List<Word> }

pub fn Preview.new(plan: Plan, phrase: Phrase, to: Int?) -> Preview {
  after = plan.firsts_if_moved(phrase.id, to)
  effects = syllabus.effects(plan.firsts, after, phrase.word_ids, plan.course.settings.limit)
  var changes = List<WeekChange>()
  for week in 1..=plan.course.settings.week_count {
    shifts = effects.shifts.filter(shift => shift.from == week or shift.to == week)
    if shifts.is_empty() { continue }
    changes.push(WeekChange {
      week,
      count_before: count_in(plan.firsts, week),
      count_after: count_in(after, week),
      words: words_of(plan, shifts),
      needed_by: plan.course.phrases.filter(other => {
        other.week == week
          and other.id != phrase.id
          and shifts.any(it => other.word_ids.has(it.word))
      }),
    })
  }

  dropped = words_of(plan, effects.shifts.filter(shift => shift.to is none))
  Preview {
    move: Move {
      phrase_id: phrase.id,
      russian: phrase.wording.russian,
      from: phrase.week,
      to,
      effects,
    },
    changes,
    dropped,
  }
}

fn words_of(plan: Plan, shifts: [Shift]) -> List<Word> {
  shifts.map(shift => plan.word(shift.word))
}
