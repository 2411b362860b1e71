test "a week is open from the one after the last lesson to the course's last" {
  calendar = Calendar { week_count: 4, taught_count: 2 }
  expect calendar.why_closed(each(3, 4)) is none
  for week in [1, 2] {
    expect calendar.why_closed(week) == "Week {week} has been taught, so it can't be changed."
  }

  for week in [-1, 0, 5] {
    expect calendar.why_closed(week) == "The course has no week {week}."
  }
}
