// Every search ignores spaces at the ends of what's typed, and takes several in a row as one.
import calls { Edit }
import test_tabs { css }
import server/scenarios { wait }
import ./course { Word }
import ./hotel { Hotel }
import ./main { play }
import ./vocabulary

with scenarios, test_tabs

// полотенце has this meaning, Housekeeping has this phrase in week 1, and «Уборка» is unlinked.
fn hotel_with(meaning: Str, phrase: Str) -> Hotel {
  team = Hotel()
  _ = team.placed(team.bo, phrase, 1)
  _ = team.linked(team.ann, "Вот полотенце")
  _ = team.ann.add("Уборка")
  towel = team.word("полотенце")
  _ = team.tutor.send(Server.vocabulary.correct(towel.id, Edit.of(towel, Word {
    ..towel,
    meaning,
  })))

  team
}

const offered = "[role=option] [lang=ru]"

test "a word is found by its meaning, with a space after it or before it" {
  play(() => {
    (tutor, typed) = (hotel_with("havlu", "Номер готов").tutor, each("havlu ", " havlu"))
    tab = tutor.open_tab("/linking")
    tab.type("Word for уборка", typed)
    expect tab.texts(css(offered)) == ["полотенце"]

    merging = tutor.open_tab("/words")
    merging.click("Merge two words")
    merging.type("First word", typed)
    expect merging.texts(css(offered)) == ["полотенце"]
  })
}

test "a new proposal finds a phrase with a space at either end, or two between its words" {
  play(() => {
    tab = hotel_with("havlu", "Номер готов").tutor.open_tab("/proposals/new")
    tab.type("Add a phrase to move", each("Housekeeping ", " Номер", "Номер  готов"))
    expect tab.texts(css(offered)) == ["Номер готов"]
  })
}

// A gap of one space or more, as a keyboard or a paste might leave it.
type Gap = one | two | no_break | mixed

table spaces(gap: Gap?) -> Str {
  none            => ""
  some(:one)      => " "
  some(:two)      => "  "
  some(:no_break) => "\u{a0}"
  some(:mixed)    => " \u{a0} "
}

// `saved` is between the words as they were entered, and the other three are in what's typed.
test "every search finds the same, however its words are spaced" (
  saved: Gap,
  before: Gap?,
  between: Gap,
  after: Gap?,
) {
  set_time_limit(5m)
  play(() => {
    admin = hotel_with("el{spaces(saved)}havlusu", "Номер{spaces(saved)}готов").admin
    (table_search, first_cells) = (css("input[type=search]"), "tbody [lang=ru]")
    searches = [
      ("/linking", Text("Word for уборка"), "el havlusu", offered, "полотенце"),
      ("/words", Text("First word"), "el havlusu", offered, "полотенце"),
      ("/proposals/new", Text("Add a phrase to move"), "номер готов", offered, "Номер"),
      ("/words", table_search, "el havlusu", first_cells, "полотенце"),
      ("/phrases", table_search, "номер готов", first_cells, "Номер"),
      ("/people", table_search, "olga tutor", "tbody tr", "Olga"),
    ]

    for (address, box, words, results, expected) in searches {
      tab = admin.open_tab(address)
      if box == "First word" { tab.click("Merge two words") }
      tab.type(box, "{spaces(before)}{words.replace(" ", spaces(between))}{spaces(after)}")
      wait(1s)
      expect tab.count(css(results)) == 1 and tab.has_text(css(results), expected)
      tab.close()
    }
  })
}
