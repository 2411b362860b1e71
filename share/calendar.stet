// Whether a week is open, and what someone is told if it isn't. The server and the page both ask
// here.
//
// Each caller has other reasons to refuse too, and they don't come in the same order:
// - A move (`moves.make`) is refused for its week, and only then for having no links.
// - A proposal's move (`proposing.fault`) is refused for having no links, and only then for a week.
// - Making room (room_screen.stet) turns away staff first, then the week, and then the phrase.
//
// A move to a taught week is forbidden, while a proposal of one is invalid.

// The course has weeks 1 to `week_count`, and the first `taught_count` of them have been taught.
pub data Calendar { week_count: Int, taught_count: Int }

// Each of these returns the reason, or none if it doesn't apply.
pub fn Calendar.why_closed(self, week: Int) -> Text? {
  claim (result is none) == (max(0, @taught_count) < week <= @week_count)

  @why_missing(week) else @why_taught(week)
}

pub fn Calendar.why_missing(self, week: Int) -> Text? {
  claim (result is none) == (1 <= week <= @week_count)

  if week < 1 or week > @week_count { "The course has no week {week}." } else { none }
}

// This takes the week to be one of the course's, so ask `why_missing` first.
pub fn Calendar.why_taught(self, week: Int) -> Text? {
  claim (result is none) == (week > @taught_count)

  if week <= @taught_count { "Week {week} has been taught, so it can't be changed." } else { none }
}
