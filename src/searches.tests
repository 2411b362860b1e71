// Every search ignores spaces at the ends of what's typed, and takes several in a row as one.
import test_tabs { css }
import server/scenarios { wait }
import ./hotel { Hotel, correct_call }
import ./main { play }

with scenarios, test_tabs

// полотенце has this meaning, Housekeeping has this phrase in week 1, and «Уборка» is unlinked.
fn hotel_with(meaning: Str, phrase: Str) -> Hotel {
  team = Hotel()
  _ = team.placed(team.bo, phrase, 1)
  _ = team.linked(team.ann, "Вот полотенце")
  _ = team.ann.add("Уборка")
  _ = team.tutor.send(correct_call(team.word("полотенце"), it => { it.meaning = meaning }))
  team
}

const offered = "[role=option] [lang=ru]"

test "a word is found by its meaning, with a space after it or before it" {
  play(() => {
    (tutor, typed) = (hotel_with("havlu", "Номер готов").tutor, each("havlu ", " havlu"))
    tab = tutor.open_tab("/linking")
    tab.type("Word for уборка", typed)
    expect tab.texts(css(offered)) == ["полотенце"]

    merging = tutor.open_tab("/words")
    merging.click("Merge two words")
    merging.type("First word", typed)
    expect merging.texts(css(offered)) == ["полотенце"]
  })
}

test "a new proposal finds a phrase with a space at either end, or two between its words" {
  play(() => {
    tab = hotel_with("havlu", "Номер готов").tutor.open_tab("/proposals/new")
    tab.type("Add a phrase to move", each("Housekeeping ", " Номер", "Номер  готов"))
    expect tab.texts(css(offered)) == ["Номер готов"]
  })
}

// One space or more, as a keyboard or a paste might leave them.
const gaps: [Str] = [" ", "  ", "\u{a0}", " \u{a0} "]

// `saved` is between the words as they were entered. site/src/search.tests draws other mixtures.
test "every search finds the same, however its words are spaced" {
  set_time_limit(5m)
  play(() => {
    saved = gaps[each(0..gaps.size)]
    admin = hotel_with("el{saved}havlusu", "Номер{saved}готов").admin
    (table_search, first_cells) = (css("input[type=search]"), "tbody [lang=ru]")
    searches = [
      ("/linking", Text("Word for уборка"), "el havlusu", offered, "полотенце"),
      ("/words", Text("First word"), "el havlusu", offered, "полотенце"),
      ("/proposals/new", Text("Add a phrase to move"), "номер готов", offered, "Номер"),
      ("/words", table_search, "el havlusu", first_cells, "полотенце"),
      ("/phrases", table_search, "номер готов", first_cells, "Номер"),
      ("/people", table_search, "olga tutor", "tbody tr", "Olga"),
    ]

    for (address, box, words, results, expected) in searches {
      tab = admin.open_tab(address)
      if box == "First word" { tab.click("Merge two words") }
      for gap in gaps {
        tab.type(box, "{gap}{words.replace(" ", gap)}{gap}")
        wait(1s)
        expect tab.count(css(results)) == 1 and tab.has_text(css(results), expected)
      }

      tab.close()
    }
  })
}
