// The parts of a proposal that both its draft and the list show.
import ../../share/outlook { Outlook }
import ../../src/course { Word }
import ./labels { WordChips }

// As in "Week 1 → week 3". `from` or `to` is none for the waiting list.
pub fn route(from: Int?, to: Int?) -> Text {
  start = if from is some(week) { "Week {week}" } else { "Waiting list" }
  if to is some(week) { "{start} → week {week}" } else { "{start} → waiting list" }
}

// What the moves would do together. `words` has the word of each of the outlook's shifts.
pub view JointEffects(forecast: Outlook, words: [Word], limit: Int) {
  live by_id = Map.of(words, word => (word.id, word))

  // The words are grouped by the weeks that they would go between, with the newcomers first.
  live ways = Set.of(forecast.shifts.map(it => (it.from, it.to)))
    .keys()
    .sorted_by(((from, to)) => (from else 0, to else 0))

  if forecast.shifts.is_empty() {
    <ul class="consequences"><li class="no-change">"No week's new words would change."</li></ul>
    return
  }
  <div class="joint-effects">
    <ul class="shifts" aria-label="Words that would change">
      for (from, to) in @ways key shift_label(from, to) {
        shifted = forecast.shifts.filter(it => it.from == from and it.to == to)
        <li>
          <b>{shift_label(from, to)}</b>
          <WordChips words={shifted.filter_map(it => @by_id.get(it.word))}/>
        </li>
      }
    </ul>
    <ul class="tallies" aria-label="Weeks that would change">
      for it in forecast.tallies {
        <li class.danger={it.count_after > limit}>
          <b>"Week {it.week}"</b>
          <span class="tally">"{it.count_before} → {labels.new_word_count(it.count_after)}"</span>
        </li>
      }
    </ul>
  </div>
}

fn shift_label(from: Int?, to: Int?) -> Text {
  match (from, to) {
    (some(earlier), some(week)) => "From week {earlier} to week {week}"
    (none, some(week)) => "Into week {week}"
    (some(week), none) => "From week {week} to no week"
    (none, none) => panic("a shift changes a word's first week")
  }
}

// Says where the moves don't fit.
pub fn misfit(forecast: Outlook, limit: Int) -> Text {
  weeks = forecast.overfills.map(it => "Week {it.week} would have {it.count_after} new words.")
  "{weeks.join(" ")} The limit is {limit}."
}
