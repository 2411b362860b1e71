// What several moves would do together. It compares the course before them all with the course
// after them all, so their order can't matter.
import ./sets
import ./syllabus { FirstWeeks, Shift, Tally, are_the_shifts, count_in, new_in }

// `tallies` has each week that would gain or lose a word. One may do both, and keep its count.
pub data Outlook { shifts: List<Shift>, tallies: List<Tally>, overfills: List<Tally> }

pub fn Outlook.new(before: FirstWeeks, after: FirstWeeks, limit: Int) -> Outlook {
  claim result.describes(before, after, limit)

  shifts = all_shifts(before, after)
  overfills = syllabus.overfills(before, after, limit)
  prove every week: Int {
    (was, now) = (count_in(before, week), count_in(after, week))
    overfills.has(Tally { week, count_before: was, count_after: now }) == (now > max(limit, was))
  }

  prove overfills.is_empty() or overfills.has(overfills[0])
  Outlook { shifts, tallies: tallies(before, after, weeks_of(shifts)), overfills }
}

fn tallies(before: FirstWeeks, after: FirstWeeks, weeks: [Int]) -> List<Tally> {
  claim every it: Tally {
    result.has(it)
      == (weeks.has(it.week)
        and it.count_before == new_in(before, it.week).size()
        and it.count_after == new_in(after, it.week).size())
  }

  weeks.map(week => Tally {
    week,
    count_before: count_in(before, week),
    count_after: count_in(after, week),
  })
}

// Just the weeks whose count changes.
pub fn changed_counts(before: FirstWeeks, after: FirstWeeks) -> List<Tally> {
  claim every it: Tally {
    result.has(it)
      == (it.count_before == new_in(before, it.week).size()
        and it.count_after == new_in(after, it.week).size()
        and it.count_before != it.count_after)
  }

  weeks = weeks_of(all_shifts(before, after))
  prove every week: Int {
    weeks.has(week) or new_in(before, week).size() == new_in(after, week).size()
  } by {
    if not weeks.has(week) {
      sets.compare_sizes(new_in(before, week), new_in(after, week))
    }
  }

  tallies(before, after, weeks).filter(it => it.count_before != it.count_after)
}

pub fn Outlook.fits(self) -> Bool { @overfills.is_empty() }

// They're in order of their words' ids, so that the page and the server make the same list.
pub fn all_shifts(before: FirstWeeks, after: FirstWeeks) -> List<Shift> {
  claim are_the_shifts(result, before, after)

  changed = before.keys().filter(word => before.get(word) != after.get(word))
  added = after.keys().filter(word => not before.has(word))
  (changed + added).sorted()
    .map(word => Shift { word, from: before.get(word), to: after.get(word) })
}

// Whether the same words would change between the same weeks.
pub fn are_same(first: [Shift], second: [Shift]) -> Bool {
  claim result == every shift: Shift { first.has(shift) == second.has(shift) }

  (in_first, in_second) = (Set.of(first), Set.of(second))
  first.all(shift => in_second.has(shift)) and second.all(shift => in_first.has(shift))
}

fn weeks_of(shifts: [Shift]) -> List<Int> {
  claim every week: Int {
    result.has(week) == any shift in shifts { shift.from == week or shift.to == week }
  }

  Set.of(shifts.filter_map(it => it.from) + shifts.filter_map(it => it.to)).keys().sorted()
}

// ## The claims' terms

// It has just the words whose first week changes, just those weeks with their counts, and just the
// weeks that are overfilled.
pub spec fn Outlook.describes(self, before: FirstWeeks, after: FirstWeeks, limit: Int) -> Bool {
  has_the_tallies = every it: Tally {
    @tallies.has(it)
      == (it.count_before == new_in(before, it.week).size()
        and it.count_after == new_in(after, it.week).size()
        and any shift in @shifts { shift.from == it.week or shift.to == it.week })
  }

  has_the_overfills = every it: Tally {
    @overfills.has(it)
      == (it.count_before == new_in(before, it.week).size()
        and it.count_after == new_in(after, it.week).size()
        and it.count_after > max(limit, it.count_before))
  }

  are_the_shifts(@shifts, before, after)
    and has_the_tallies
    and has_the_overfills
    and @fits() == overfills_no_week(before, after, limit)
}

pub spec fn overfills_no_week(before: FirstWeeks, after: FirstWeeks, limit: Int) -> Bool {
  every week: Int {
    new_in(after, week).size() <= max(limit, new_in(before, week).size())
  }
}
