// Every search ignores spaces at the ends of what's typed, and takes several in a row as one.
import calls { Edit }
import test_tabs { css }
import server/scenarios
import ./course { Word }
import ./hotel { Hotel }
import ./main { play }
import ./vocabulary

with scenarios, test_tabs

// полотенце has this meaning, Housekeeping has this phrase in week 1, and «Уборка» is unlinked.
fn hotel_with(meaning: Str, phrase: Str) -> Hotel {
  team = Hotel()
  _ = team.placed(team.bo, phrase, 1)
  _ = team.linked(team.ann, "Вот полотенце")
  _ = team.ann.add("Уборка")
  towel = team.word("полотенце")
  _ = team.tutor.send(Server.vocabulary.correct(towel.id, Edit.of(towel, Word {
    ..towel,
    meaning,
  })))

  team
}

const offered = "[role=option] [lang=ru]"

test "a word is found by its meaning, with a space after it or before it" {
  play(() => {
    (tutor, typed) = (hotel_with("havlu", "Номер готов").tutor, each("havlu ", " havlu"))
    tab = tutor.open_tab("/linking")
    tab.type("Word for уборка", typed)
    expect tab.texts(css(offered)) == ["полотенце"]

    merging = tutor.open_tab("/words")
    merging.click("Merge two words")
    merging.type("First word", typed)
    expect merging.texts(css(offered)) == ["полотенце"]
  })
}

test "a new proposal finds a phrase with a space at either end, or two between its words" {
  play(() => {
    tab = hotel_with("havlu", "Номер готов").tutor.open_tab("/proposals/new")
    tab.type("Add a phrase to move", each("Housekeeping ", " Номер", "Номер  готов"))
    expect tab.texts(css(offered)) == ["Номер готов"]
  })
}
