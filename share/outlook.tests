fn firsts(weeks: [(Str, Int)]) -> FirstWeeks { Map.of(weeks, ((word, week)) => (Text(word), week)) }

const full_weeks: [(Str, Int)] = [("key", 1), ("your", 1), ("tea", 2), ("more", 2)]

test "two full weeks can swap words, and both are shown with their counts" {
  swapped = firsts([("tea", 1), ("your", 1), ("key", 2), ("more", 2)])
  shown = Outlook(firsts(full_weeks), swapped, 2)
  expect shown.shifts
    == [Shift { word: "key", from: 1, to: 2 }, Shift { word: "tea", from: 2, to: 1 }]
  expect shown.tallies == [
    Tally { week: 1, count_before: 2, count_after: 2 },
    Tally { week: 2, count_before: 2, count_after: 2 },
  ]
  expect shown.fits()
}

test "words may enter the course and leave it" {
  shown = Outlook(firsts([("key", 3), ("your", 1)]), firsts([("your", 1), ("bill", 1)]), 2)
  expect shown.shifts
    == [Shift { word: "bill", from: none, to: 1 }, Shift { word: "key", from: 3, to: none }]
  expect shown.tallies.map(it => it.week) == [1, 3]
}

test "a week may stay over the limit, but not go further over it" {
  before = firsts(full_weeks)
  expect Outlook(before, before, 1) == Outlook { shifts: [], tallies: [], overfills: [] }
  expect Outlook(before, firsts([("tea", 1), ("your", 1), ("key", 2), ("more", 2)]), 1).fits()

  fuller = Outlook(before, firsts([("key", 2), ("your", 1), ("tea", 2), ("more", 2)]), each(1, 2))
  expect not fuller.fits()
  expect fuller.overfills == [Tally { week: 2, count_before: 2, count_after: 3 }]
}

test "changes are the same in any order, but not between other weeks or with a word more" {
  (key, tea) = (Shift { word: "key", from: 1, to: 2 }, Shift { word: "tea", from: none, to: 1 })
  expect are_same([key, tea], [tea, key])
  expect not are_same([key], [key, tea]) and not are_same([key, tea], [key])
  expect not are_same([key], [Shift { ..key, to: 3 }])
}
