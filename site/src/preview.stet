// What a move would do, worked out before anyone makes it.
import ../../share/syllabus { FirstWeeks, Shift, count_in, new_in }
import ../../src/course { Phrase, Word }
import ../../src/moves { Move }
import ./plan { Plan }

// An open week that a phrase might go to, and how many new words that would add to it.
// `overfilled` has the weeks that the move would take over the limit, or further over it.
pub data Destination { key week: Int, added: Int, fits: Bool, overfilled: List<Int> }

pub fn Destination.is_free(self) -> Bool { @added == 0 and @overfilled.is_empty() }

pub fn destinations(plan: Plan, phrase: Phrase) -> List<Destination> {
  claim every week: Int {
    (any it in result { it.week == week })
      == (plan.course.lessons.size < week <= plan.course.settings.week_count)
  }

  // A phrase fits by the same test that the server's `place` is proved to make.
  claim every it in result {
    was = new_in(plan.firsts, it.week).size()
    now = new_in(plan.firsts_if_moved(phrase.id, it.week), it.week).size()
    it.added == now - was and it.fits == (now <= max(plan.course.settings.limit, was))
  }

  // Wherever it's offered as free, it makes no word new in that week.
  claim every it in result {
    if plan.has_once(phrase) and it.added <= 0 {
      not syllabus.gains_a_word(plan.firsts, plan.firsts_if_moved(phrase.id, it.week), it.week)
    }
  }

  claim every it in result {
    if plan.has_once(phrase) {
      are_overfilled(it.overfilled, plan, plan.firsts_if_moved(phrase.id, it.week))
    }
  }

  // Nobody takes a free week, and then finds that it has put some week over the limit.
  claim every it in result {
    if plan.has_once(phrase) and it.is_free() {
      every week: Int {
        new_in(plan.firsts_if_moved(phrase.id, it.week), week).size()
          <= max(plan.course.settings.limit, new_in(plan.firsts, week).size())
      }
    }
  }

  var found = List<Destination>()
  for week in plan.next_week()..=plan.course.settings.week_count {
    after = plan.firsts_if_moved(phrase.id, week)
    proof one_item_is_one_move(plan, phrase, week)
    proof syllabus.a_week_grows_if_it_gains(plan.firsts, after, phrase.word_ids, week)
    word_count = count_in(after, week)
    added = word_count - count_in(plan.firsts, week)
    found.push(Destination {
      week,
      added,
      fits: added <= 0 or word_count <= plan.course.settings.limit,
      overfilled: overfilled_weeks(plan, phrase, after),
    })
  }

  found
}

// The weeks that would be overfilled if the phrase went back to the waiting list.
pub fn overfilled_without(plan: Plan, phrase: Phrase) -> List<Int> {
  claim if plan.has_once(phrase) {
    are_overfilled(result, plan, plan.firsts_if_moved(phrase.id, none))
  }

  proof one_item_is_one_move(plan, phrase, none)
  overfilled_weeks(plan, phrase, plan.firsts_if_moved(phrase.id, none))
}

fn overfilled_weeks(plan: Plan, phrase: Phrase, after: FirstWeeks) -> List<Int> {
  claim if syllabus.is_one_move(plan.firsts, after, phrase.word_ids) {
    are_overfilled(result, plan, after)
  }

  effects = syllabus.effects(plan.firsts, after, phrase.word_ids, plan.course.settings.limit)
  weeks = effects.overflows.map(over => over.week).sorted()
  prove every week: Int {
    if effects.overflows.has(syllabus.CountAfter { week, word_count: count_in(after, week) }) {
      weeks.has(week)
    }
  }

  weeks
}

// A week that would gain these words, or lose them. One move never makes a week do both.
// `needed_by` has the week's other phrases that use the words it gains.
pub data WeekChange {
  key week: Int,
  count_before: Int,
  count_after: Int,
  words: List<Word>,
  needed_by: List<Phrase>,
}

// `dropped` has the words that no week would teach any more.
pub data Preview { move: Move, changes: List<WeekChange>, dropped: List<Word> }

pub fn Preview.new(plan: Plan, phrase: Phrase, to: Int?) -> Preview {
  spec moved = plan.firsts_if_moved(phrase.id, to)
  claim result.move.phrase_id == phrase.id
    and result.move.from == phrase.week
    and result.move.to == to
  claim if plan.has_once(phrase) {
    syllabus.are_the_effects(result.move.effects, plan.firsts, moved, plan.course.settings.limit)
  }

  // It reveals just the weeks whose new words would change, and is right about each.
  claim if plan.has_once(phrase) {
    every week in 1..=plan.course.settings.week_count {
      has_week(result.changes, week) == (any id: Text { changes_in(plan.firsts, moved, id, week) })
    }
  }

  claim if plan.has_once(phrase) {
    every change in result.changes { change.describes(plan.firsts, moved) }
  }

  claim if plan.has_once(phrase) {
    every id: Text {
      lists(result.dropped, id) == (plan.firsts.has(id) and not moved.has(id))
    }
  }

  after = plan.firsts_if_moved(phrase.id, to)
  proof one_item_is_one_move(plan, phrase, to)
  effects = syllabus.effects(plan.firsts, after, phrase.word_ids, plan.course.settings.limit)
  changes = week_changes(plan, phrase.id, after, effects.shifts)
  dropped = words_of(plan, effects.shifts.filter(shift => shift.to is none))
  Preview {
    move: Move {
      phrase_id: phrase.id,
      russian: phrase.wording.russian,
      from: phrase.week,
      to,
      effects,
    },
    changes,
    dropped,
  }
}

fn week_changes(
  plan: Plan,
  moved_id: Str,
  after: FirstWeeks,
  all_shifts: [Shift],
) -> List<WeekChange> {
  claim every week in 1..=plan.course.settings.week_count {
    has_week(result, week) == touches(all_shifts, week)
  }

  claim if syllabus.are_the_shifts(all_shifts, plan.firsts, after) {
    every change in result { change.describes(plan.firsts, after) }
  }

  var changes = List<WeekChange>()
  for week in 1..=plan.course.settings.week_count {
    invariant every change in changes { change.week < week }
    invariant every done in 1..week { has_week(changes, done) == touches(all_shifts, done) }

    shifts = all_shifts.filter(shift => shift.from == week or shift.to == week)
    if shifts.is_empty() { continue }
    changes.push(WeekChange {
      week,
      count_before: count_in(plan.firsts, week),
      count_after: count_in(after, week),
      words: words_of(plan, shifts),
      needed_by: plan.course.phrases.filter(other => {
        other.week == week
          and other.id != moved_id
          and shifts.any(it => other.word_ids.has(it.word))
      }),
    })
  }

  changes
}

fn words_of(plan: Plan, shifts: [Shift]) -> List<Word> {
  claim every id: Text {
    lists(result, id) == (any shift in shifts { shift.word == id })
  }

  shifts.map(shift => plan.word(shift.word))
}

// ## The claims' terms

spec fn lists(words: [Word], id: Text) -> Bool {
  any word in words { word.id == id }
}

spec fn has_week(changes: [WeekChange], week: Int) -> Bool {
  any change in changes { change.week == week }
}

spec fn are_overfilled(listed: [Int], plan: Plan, after: FirstWeeks) -> Bool {
  every week: Int {
    listed.has(week)
      == (new_in(after, week).size()
        > max(plan.course.settings.limit, new_in(plan.firsts, week).size()))
  }
}

spec fn touches(shifts: [Shift], week: Int) -> Bool {
  any shift in shifts { shift.from == week or shift.to == week }
}

spec fn changes_in(before: FirstWeeks, after: FirstWeeks, id: Text, week: Int) -> Bool {
  (before.get(id) == week) != (after.get(id) == week)
}

spec fn WeekChange.describes(self, before: FirstWeeks, after: FirstWeeks) -> Bool {
  @count_before == new_in(before, @week).size()
    and @count_after == new_in(after, @week).size()
    and every id: Text { lists(@words, id) == changes_in(before, after, id, @week) }
}

proof fn one_item_is_one_move(plan: Plan, phrase: Phrase, to: Int?) {
  claim if plan.has_once(phrase) {
    syllabus.is_one_move(plan.firsts, plan.firsts_if_moved(phrase.id, to), phrase.word_ids)
  }

  if plan.has_once(phrase) {
    passage = syllabus.Passage { words: phrase.word_ids, from: phrase.week, to }
    syllabus.a_passage_is_one_move(plan.firsts, plan.firsts_if_moved(phrase.id, to), passage)
  }
}
