// Works out which week introduces each word. The server's limit and the page's figures both come
// from here. None of it is saved, so it can't fall out of step with the phrases.
import json { Json }
import ./sets

// A phrase that's in a week. Words go by their ids.
pub data Placement { week: Int, words: List<Text> }

// The week that introduces each word. A word that no week uses isn't in it.
pub type FirstWeeks = Map<Text, Int>

pub spec fn is_known_by(firsts: FirstWeeks, word: Text, week: Int) -> Bool {
  firsts.get(word) is some(first) and first <= week
}

pub fn first_weeks(placements: [Placement]) -> FirstWeeks {
  claim every word, week in result {
    any placed in placements { placed.week == week and placed.words.has(word) }
  }

  claim every placed in placements {
    every word in placed.words { result.get(word) is some(first) and first <= placed.week }
  }

  var firsts = Map<Text, Int>()
  for placed in placements {
    for word in placed.words {
      firsts[word] = min(placed.week, firsts.get(word) else placed.week)
    }
  }

  firsts
}

pub fn new_words(firsts: FirstWeeks, week: Int) -> List<Text> {
  claim every word: Text { result.has(word) == (firsts.get(word) == week) }

  // No word is counted twice in a week.
  claim every i in 0..result.size {
    every j in 0..i { result[i] != result[j] }
  }

  firsts.keys().filter(word => firsts.get(word) == week)
}

pub fn count_in(firsts: FirstWeeks, week: Int) -> Int {
  claim result == new_in(firsts, week).size()

  words = new_words(firsts, week)
  proof sets.size_from_list(words, new_in(firsts, week))
  words.size
}

pub spec fn new_in(firsts: FirstWeeks, week: Int) -> SpecSet<Text> {
  claim every word: Text { result.has(word) == (firsts.get(word) == week) }

  SpecSet.of(firsts.keys()).filter(word => firsts.get(word) == week)
}

// Those of a phrase's words that no week teaches.
pub fn unplanned(firsts: FirstWeeks, words: [Text]) -> List<Text> {
  claim every word: Text {
    result.has(word) == (words.has(word) and firsts.get(word) is none)
  }

  claim result.size == words.count(word => firsts.get(word) is none)

  words.filter(word => not firsts.has(word))
}

// The first week, from `earliest` on, in which a phrase with these words would add no new one.
pub fn free_from(firsts: FirstWeeks, words: [Text], earliest: Int) -> Int? {
  claim every week: Int {
    (result is some(free) and free <= week)
      == (week >= earliest
        and every word in words { firsts.get(word) is some(first) and first <= week })
  }

  var latest = earliest
  for word in words { latest = max(latest, try firsts.get(word)) }
  latest
}

// A word whose first week changes. None means that no week teaches it.
pub data Shift { word: Text, from: Int?, to: Int? }

pub Shift is Json

// How a move changes the first weeks of the moved phrase's words.
fn shifts(before: FirstWeeks, after: FirstWeeks, words: [Text]) -> List<Shift> {
  claim every shift in result {
    shift.from == before.get(shift.word)
      and shift.to == after.get(shift.word)
      and shift.from != shift.to
  }

  claim every word in words {
    before.get(word) == after.get(word) or any shift in result { shift.word == word }
  }

  words
    .map(word => Shift { word, from: before.get(word), to: after.get(word) })
    .filter(shift => shift.from != shift.to)
}

// The weeks that these words go to, apart from the one that their phrase does.
pub fn other_weeks(shifted: [Shift], destination: Int?) -> List<Int> {
  claim every week: Int {
    result.has(week) == (week != destination and any shift in shifted { shift.to == week })
  }

  var weeks = List<Int>()
  for shift in shifted {
    if shift.to is some(week) and week != destination and not weeks.has(week) { weeks.push(week) }
  }

  weeks.sorted()
}

// How many new words a week has before a change, and after it.
pub data Tally { key week: Int, count_before: Int, count_after: Int }

// How many it has after a move, whatever it had before.
pub data CountAfter { week: Int, word_count: Int }

// What someone agrees to when they move a phrase. `overflows` has the weeks that the move
// overfills, which means taking them over the limit, or further over it. It leaves out every other
// count, so that two departments can plan at the same time.
pub data Effects { shifts: List<Shift>, overflows: List<CountAfter> }

pub fn effects(before: FirstWeeks, after: FirstWeeks, words: [Text], limit: Int) -> Effects {
  claim if is_one_move(before, after, words) { are_the_effects(result, before, after, limit) }

  shifted = shifts(before, after, words)
  gaining = Set.of(shifted.filter_map(shift => shift.to)).keys()
  prove if is_one_move(before, after, words) {
    every week: Int { gaining.has(week) == gains_a_word(before, after, week) }
  }

  prove every week: Int {
    if is_one_move(before, after, words) {
      gaining.has(week) == (new_in(after, week).size() > new_in(before, week).size())
    }
  } by {
    a_week_grows_if_it_gains(before, after, words, week)
  }

  Effects { shifts: shifted, overflows: counts_over_limit(after, gaining, limit) }
}

fn counts_over_limit(firsts: FirstWeeks, weeks: [Int], limit: Int) -> List<CountAfter> {
  claim every over: CountAfter {
    result.has(over)
      == (weeks.has(over.week)
        and over.word_count == new_in(firsts, over.week).size()
        and over.word_count > limit)
  }

  weeks
    .map(week => CountAfter { week, word_count: count_in(firsts, week) })
    .filter(over => over.word_count > limit)
}

// The shifts are just the words whose first week changes, and the overflows are just the weeks that
// end up over the limit and fuller than they were.
pub spec fn are_the_effects(
  shown: Effects,
  before: FirstWeeks,
  after: FirstWeeks,
  limit: Int,
) -> Bool {
  has_the_overflows = every over: CountAfter {
    shown.overflows.has(over)
      == (over.word_count == new_in(after, over.week).size()
        and over.word_count > max(limit, new_in(before, over.week).size()))
  }

  has_the_overflows and are_the_shifts(shown.shifts, before, after)
}

pub spec fn are_the_shifts(listed: [Shift], before: FirstWeeks, after: FirstWeeks) -> Bool {
  (every shift in listed {
    shift.from == before.get(shift.word)
      and shift.to == after.get(shift.word)
      and shift.from != shift.to
  })
    and every word: Text {
      before.get(word) == after.get(word) or any shift in listed { shift.word == word }
    }
}

// Moving a phrase shifts only its own words, and no week both gains and loses some.
pub spec fn is_one_move(before: FirstWeeks, after: FirstWeeks, words: [Text]) -> Bool {
  (every word: Text { words.has(word) or before.get(word) == after.get(word) })
    and every week: Int {
      not (gains_a_word(before, after, week) and gains_a_word(after, before, week))
    }
}

pub spec fn gains_a_word(before: FirstWeeks, after: FirstWeeks, week: Int) -> Bool {
  any word: Text { after.get(word) == week and before.get(word) != week }
}

// The weeks that a change overfills. Unlike `effects`, this suits any change, such as new links
// that give a week some words and take others.
pub fn overfills(before: FirstWeeks, after: FirstWeeks, limit: Int) -> List<Tally> {
  claim every it: Tally {
    result.has(it)
      == (it.count_before == new_in(before, it.week).size()
        and it.count_after == new_in(after, it.week).size()
        and it.count_after > limit
        and it.count_after > it.count_before)
  }

  shifted = after.keys().filter(word => after.get(word) != before.get(word))
  gaining = Set.of(shifted.filter_map(word => after.get(word))).keys().sorted()
  prove every week: Int {
    gaining.has(week) or new_in(after, week).size() <= new_in(before, week).size()
  } by {
    if not gaining.has(week) {
      sets.compare_sizes(new_in(after, week), new_in(before, week))
    }
  }

  gaining
    .map(week => Tally {
      week,
      count_before: count_in(before, week),
      count_after: count_in(after, week),
    })
    .filter(it => it.count_after > max(limit, it.count_before))
}

// ## What the brief asks for

spec fn is_used_in(placements: [Placement], word: Text, week: Int) -> Bool {
  any placed in placements { placed.week == week and placed.words.has(word) }
}

spec fn is_used_before(placements: [Placement], word: Text, week: Int) -> Bool {
  any placed in placements { placed.week < week and placed.words.has(word) }
}

pub proof fn a_word_is_new_only_in_its_first_week(placements: [Placement], word: Text, week: Int) {
  claim new_words(first_weeks(placements), week).has(word)
    == (is_used_in(placements, word, week) and not is_used_before(placements, word, week))
}

// Whatever happens in later weeks, a week keeps its new words. That's why it's enough to teach the
// weeks in order and lock their phrases.
pub proof fn later_weeks_never_change_an_earlier_one(
  before: [Placement],
  after: [Placement],
  word: Text,
  week: Int,
) {
  require every placed in before { placed.week > week or after.has(placed) }
  require every placed in after { placed.week > week or before.has(placed) }
  claim (first_weeks(before).get(word) == week) == (first_weeks(after).get(word) == week)
}

// Nobody is told that a phrase is free, and then finds that placing it has cost some week a word.
pub proof fn a_free_phrase_changes_no_week(
  before: [Placement],
  added: Placement,
  after: [Placement],
  earliest: Int,
  word: Text,
) {
  require after == before + [added]
  require free_from(first_weeks(before), added.words, earliest) is some(free) and free <= added.week
  claim first_weeks(after).get(word) == first_weeks(before).get(word)
}

// A move's effects list only the moved phrase's words, and that leaves nothing out.
pub proof fn a_phrase_only_affects_its_own_words(
  without: [Placement],
  phrase: Placement,
  all: [Placement],
  word: Text,
) {
  require every placed in all { placed == phrase or without.has(placed) }
  require every placed in without { all.has(placed) }
  claim phrase.words.has(word) or first_weeks(all).get(word) == first_weeks(without).get(word)
}

// ## What one move can do
// The server moves a row and the page moves an item in a list. Each shows that this is a `Passage`.

// A phrase with these words changes weeks. None is the waiting list, which comes after every week.
pub data Passage { words: List<Text>, from: Int?, to: Int? }

pub spec fn is_by(placed: Int?, week: Int) -> Bool { placed is some(number) and number <= week }

// Between the move's two ends, the phrase's words are known on the side where it comes earlier.
// Nothing else that's known changes.
pub spec fn Passage.explains(
  self,
  before: FirstWeeks,
  after: FirstWeeks,
  word: Text,
  week: Int,
) -> Bool {
  (was_known, is_known) = (is_known_by(before, word, week), is_known_by(after, word, week))
  if not @words.has(word) or is_by(@from, week) == is_by(@to, week) { return was_known == is_known }
  if is_by(@from, week) { was_known } else { is_known }
}

pub proof fn a_passage_is_one_move(before: FirstWeeks, after: FirstWeeks, passage: Passage) {
  require every word: Text {
    every week: Int { passage.explains(before, after, word, week) }
  }

  claim is_one_move(before, after, passage.words)

  prove every word, week in before { passage.explains(before, after, word, week) }
  prove every word, week in after { passage.explains(before, after, word, week) }
  prove every word: Text { passage.explains(before, after, word, passage.from else 0) }
  prove every word: Text { passage.explains(before, after, word, passage.to else 0) }
}

pub proof fn a_week_grows_if_it_gains(
  before: FirstWeeks,
  after: FirstWeeks,
  words: [Text],
  week: Int,
) {
  spec (was, now) = (new_in(before, week), new_in(after, week))
  claim if is_one_move(before, after, words) {
    gains_a_word(before, after, week) == (now.size() > was.size())
  }

  if not gains_a_word(after, before, week) { sets.compare_sizes(was, now) }
  if not gains_a_word(before, after, week) { sets.compare_sizes(now, was) }
}
