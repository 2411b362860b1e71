// Which moves a proposal may have. The draft and the server both ask here.

pub const max_moves = 8

// The weeks after `taught`, up to `last`.
pub data OpenWeeks { taught: Int, last: Int }

// Returns why a phrase can't be proposed for this move, or none if it can. `from` or `to` is none
// for the waiting list.
pub fn fault(is_linked: Bool, from: Int?, to: Int?, open: OpenWeeks) -> Text? {
  claim (result is none)
    == (is_linked
      and from != to
      and (from is none or from is some(week) and week > open.taught)
      and (to is none or to is some(week) and max(0, open.taught) < week <= open.last))

  if not is_linked {
    return "The tutor has to link this phrase before it can go in a week."
  }

  if from is some(week) and week <= open.taught { return taught_already(week) }
  if from == to {
    return "Each phrase has to go somewhere other than where it is."
  }

  destination = to else return none
  if destination < 1 or destination > open.last { return "The course has no week {destination}." }
  if destination <= open.taught { return taught_already(destination) }
  none
}

fn taught_already(week: Int) -> Text { "Week {week} has been taught, so it can't be changed." }
