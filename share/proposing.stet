// Which moves a proposal may have. The draft and the server both ask here.
import ./calendar { Calendar }
import ./refusals

pub const max_moves = 8

// Returns why a phrase can't be proposed for this move, or none if it can. `from` or `to` is none
// for the waiting list.
pub fn fault(is_linked: Bool, from: Int?, to: Int?, weeks: Calendar) -> Text? {
  claim (result is none)
    == (is_linked
      and from != to
      and (from is none or from is some(week) and week > weeks.taught_count)
      and (to is none
        or to is some(week) and max(0, weeks.taught_count) < week <= weeks.week_count))

  if not is_linked { return refusals.unlinked_phrase }
  if from is some(week) and weeks.why_taught(week) is some(why) { return why }
  if from == to {
    return "Each phrase has to go somewhere other than where it is."
  }

  weeks.why_closed(try to)
}
