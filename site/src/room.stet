// Looks for the phrases whose move would make room in a week. It only suggests: the draft that a
// suggestion opens is worked out afresh, by code that's proved.
import ../../share/syllabus { FirstWeeks }
import ../../src/course { Phrase }
import ./plan { Plan, Step }

// Each phrase in `week` whose move, along with the `wanted` ones, would fit and leave that week
// within the limit. It comes with the earliest week that works, or else the waiting list. The
// viewer's department comes first, and then older phrases.
pub fn ways(plan: Plan, week: Int, wanted: [Step]) -> List<Step> {
  movable = plan.course.phrases.filter(phrase => phrase.week == week)
  search = Search(plan, week, wanted, movable)
  movable
    .sorted_by(phrase => phrase.department_id != plan.course.rights.department_id)
    .filter_map(phrase => search.earliest(phrase))
}

// A long course has too many moves to count each from the start, so this adjusts the counts by the
// moved phrase's words alone. Its lists go by week, and the waiting list is the one after the last.
type Search {
  week: Int,
  first_open: Int,
  waiting: Int,
  firsts: FirstWeeks,     // once the wanted moves are made
  fallbacks: FirstWeeks,  // the same, if a word lost one of the week's phrases
  counts: List<Int>,
  ceilings: List<Int>,
}

fn Search.new(plan: Plan, week: Int, wanted: [Step], movable: [Phrase]) -> Search {
  (limit, waiting) = (plan.course.settings.limit, plan.course.settings.week_count + 1)
  firsts = plan.firsts_after(wanted)
  var fallbacks = plan.firsts_after(wanted + movable.map(it => Step { phrase_id: it.id, to: none }))
  var met = Set<Text>()
  for word in movable.flat_map(phrase => phrase.word_ids) {
    is_shared = not met.add(word)
    if is_shared { fallbacks[word] = min(week, fallbacks.get(word) else week) }
  }

  var ceilings = counts_by_week(plan.firsts, waiting).map(count => max(limit, count))
  ceilings[week] = limit
  ceilings[waiting] = Int.max_value()
  counts = counts_by_week(firsts, waiting)
  Search { week, first_open: plan.next_week(), waiting, firsts, fallbacks, counts, ceilings }
}

fn counts_by_week(firsts: FirstWeeks, waiting: Int) -> List<Int> {
  var counts = List.filled(waiting + 1, 0)
  for _, week in firsts { counts[week] += 1 }
  counts
}

fn Search.earliest(self, phrase: Phrase) -> Step? {
  for to in @first_open..=@waiting {
    if to != @week and @works(phrase, to) {
      return Step { phrase_id: phrase.id, to: if to == @waiting { none } else { to } }
    }
  }

  none
}

fn Search.works(self, phrase: Phrase, to: Int) -> Bool {
  var counts = copy @counts
  for word in phrase.word_ids {
    counts[@firsts.get(word) else panic("a placed phrase's words are taught")] -= 1
    counts[min(to, @fallbacks.get(word) else @waiting)] += 1
  }

  for week, count in counts {
    if count > @ceilings[week] { return false }
  }

  true
}
