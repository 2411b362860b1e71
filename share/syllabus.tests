// These are out of order on purpose, and two phrases in week 1 share a word.
const placements: List<Placement> = [
  Placement { week: 4, words: ["your", "towel"] },
  Placement { week: 1, words: ["your", "key"] },
  Placement { week: 2, words: ["clean", "towel"] },
  Placement { week: 1, words: ["your", "bill"] },
]

test "a word is new once, in the first week that uses it" {
  firsts = first_weeks(placements)
  expect new_words(firsts, 1).sorted() == ["bill", "key", "your"]
  expect new_words(firsts, 2).sorted() == ["clean", "towel"]
  expect new_words(firsts, each(3, 4)).is_empty()
  expect first_weeks([]).size == 0
}

test "a phrase is free from the week of its last word, but not in a week that's over" {
  firsts = first_weeks(placements)
  expect free_from(firsts, ["clean", "key"], 1) == 2
  expect free_from(firsts, ["clean", "key"], 3) == 3
  expect free_from(firsts, ["clean", "room"], 1) is none
  expect unplanned(firsts, ["clean", "room"]) == ["room"]
}

test "a postponed phrase hands each word to the next week that uses it, if there is one" {
  without = first_weeks(placements.filter(placed => placed.week != 2))
  expect shifts(first_weeks(placements), without, ["clean", "towel", "your"])
    == [Shift { word: "clean", from: 2, to: none }, Shift { word: "towel", from: 2, to: 4 }]
}

test "a week overflows only once it's past the limit" {
  before = first_weeks(placements)
  after = first_weeks(placements + [Placement { week: 2, words: ["room"] }])
  expect effects(before, after, ["room"], 3).overflows.is_empty()
  expect effects(before, after, ["room"], 2).overflows == [CountAfter { week: 2, word_count: 3 }]
}

test "a postponement overflows the week that gains words, and not the full one that it leaves" {
  staying = [
    Placement { week: 1, words: ["your", "bill"] },
    Placement { week: 3, words: ["key", "room"] },
  ]
  before = first_weeks(staying + [Placement { week: 1, words: ["key"] }])
  expect effects(before, first_weeks(staying), ["key"], 1).overflows
    == [CountAfter { week: 3, word_count: 2 }]
}

test "a week is overfilled if it ends up over the limit and fuller, and those come in order" {
  before = first_weeks(placements)
  after = first_weeks([
    Placement { week: 4, words: ["room", "soap", "bed"] },
    Placement { week: 1, words: ["your", "key", "tea"] },  // It has swapped one word for another.
    Placement { week: 2, words: ["clean", "towel", "bill"] },
  ])
  expect overfills(before, after, 3).is_empty()
  expect overfills(before, after, 2) == [
    Tally { week: 2, count_before: 2, count_after: 3 },
    Tally { week: 4, count_before: 0, count_after: 3 },
  ]
}
