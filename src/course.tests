// These read back what the course's screen shows, against answers that were worked out by hand from
// `Hotel.with_plan`.
import test_tabs { css }
import time
import server/scenarios { becomes_true }
import ./account { signed_in }
import ./hotel { Hotel, charted }
import ./main { play }
import ./people { invited_member }

with scenarios

test "each week shows only the words that no earlier week has used" with test_tabs {
  play(() => {
    tab = Hotel.with_plan().bo.client.open_tab("/")
    expect tab.texts(css(".summary")) == ["5 phrases from 6 words, with up to 4 new words a week."]
    expect tab.texts(css(".week .tally"))
      == ["4 of 4 new words", "2 of 4 new words", "0 of 4 new words", "0 of 4 new words"]
    expect tab.texts(css("#week-1 .words li")) == ["вот", "ваш", "ключ", "номер"]
    expect tab.texts(css("#week-2 .words li")) == ["халат", "готов"]
    expect tab.texts(css("#week-2 mark")) == ["халат", "готов"]
    expect tab.texts(css("#week-3 .phrases li")) == ["Ключ готов Some meaning Free Front Office"]
    expect tab.count(css(".week .status")) == 1

    expect charted(tab) == [4, 2, 0, 0]
    expect tab.count(css(".overview .slot")) == 16
    expect tab.count(css(".overview .slot.color-1")) == 3
    expect tab.count(css(".overview .slot.color-2")) == 3
    expect not tab.is_visible("Settings")
  })
}

test "a word that two departments bring counts once, in the older phrase's color" with test_tabs {
  play(() => {
    team = Hotel()
    _ = team.placed(team.bo, "Ключ", 1)
    for text in ["Ваш ключ", "Вот ключ"] { _ = team.placed(team.ann, text, 1) }
    tab = team.tutor.open_tab("/")
    expect tab.texts(css("#week-1 .tally")) == ["3 of 10 new words"]
    expect tab.texts(css("#week-1 .words .color-2")) == ["ключ"]

    // Each of them is credited with it, and the Front Office only once.
    tab.visit("/departments")
    expect tab.texts(css(".figures div:nth-child(3) dd")) == ["3", "1"]
  })
}

test "a lower limit flags the weeks that are over it, but not a taught one" with test_tabs {
  play(() => {
    team = Hotel.with_plan()
    team.teach(1)
    tab = team.tutor.open_tab("/")
    tab.click("Settings")
    tab.type("New words a week", "0")
    tab.click("Save")
    expect tab.is_visible("Choose a limit from 1 to 100.")
    tab.type("New words a week", "1")
    tab.type("Weeks in the course", "2")
    tab.click("Save")
    expect tab.is_visible("Week 3 is in use, so the course can't end before it.")
    tab.type("Weeks in the course", "3")
    tab.click("Save")

    tab.click("1 taught week")
    expect tab.texts(css(".week > .row")) == [
      "Week 1 Marked as taught on Mar 1 4 of 4 new words",
      "Week 2 Next lesson 1 over the limit Make room 2 of 1 new word",
      "Week 3 0 of 1 new word",
    ]
    expect tab.count(css(".overview .slot.over")) == 1
    for index, height in ["100%", "50%", "25%"] {
      tower = css(".overview li:nth-child({index + 1}) .tower > span")
      expect tab.attribute(tower, "style") is some(style) and style.contains(height)
    }
  })
}

test "a week whose date has passed stays open until it's marked" with test_tabs {
  play(() => {
    team = Hotel()
    team.set(Settings { week_count: 2, starts_on: time.Date.of(2027, 1, 28) })
    _ = team.placed(team.ann, "Ключ", 1)
    expect team.tutor.open_tab("/").texts(css(".week > .row"))
      == ["Week 1 Jan 28 Next lesson 1 of 10 new words", "Week 2 Feb 4 0 of 10 new words"]
  })
}

test "a new course tells the admin how to begin" with test_tabs {
  play(() => {
    tab = signed_in("admin").open_tab("/")
    expect tab.count(css(".week")) == 8
    tab.click("add the hotel's departments")
    expect tab.is_visible("There are no departments yet. An admin adds them here.")
  })
}

test "the waiting list says which phrases come free, and what the others cost" with test_tabs {
  play(() => {
    team = Hotel.with_plan()
    tab = team.bo.client.open_tab("/")
    expect tab.texts(css(".waiting .phrase a"))
      == ["Ваш ключ", "Халат готов", "Ваш счёт, спасибо", "Уборка"]
    expect tab.texts(css(".waiting .status"))
      == ["Free from week 1", "Free from week 2", "Needs 2 new words", "With the tutor"]
    expect tab.count(css(".free-phrases li")) == 2
    expect tab.texts(css(".waiting mark")) == ["счёт", "спасибо"]

    // A taught week is no use to a free phrase, and the page hears of that by itself.
    tab.click("Only mine")
    team.teach(1)
    expect becomes_true(
      15s,
      () => tab.texts(css(".waiting .status")) == ["Free from week 2", "With the tutor"],
    )
  })
}

test "once every week is taught, a phrase is free only when a week is added" with test_tabs {
  play(() => {
    team = Hotel()
    team.set(Settings { week_count: 4 })
    _ = team.placed(team.ann, "Вот ваш ключ", 1)
    id = team.linked(team.ann, "Ваш ключ")
    for week in 1..=4 { team.teach(week) }
    for (week_count, status) in [(4, "Free once a week is added"), (5, "Free from week 5")] {
      team.set(Settings { week_count })
      tab = team.ann.client.open_tab("/")
      expect tab.texts(css(".free-phrases .status")) == [status]
      tab.visit("/phrases/{id}")
      expect tab.texts(css(".status")) == [status]
      tab.visit("/phrases")
      tab.click(css("button:not(th button)", showing: "Status"))
      tab.click(css("label", showing: "Free"))
      expect tab.texts(css("tbody .status")) == [status]
    }
  })
}

test "the list of phrases says where each has got to, and can be filtered by that" with test_tabs {
  play(() => {
    team = Hotel.with_plan()
    team.teach(1)
    tab = team.tutor.open_tab("/phrases")
    expect tab.texts(css("tbody .status"))[4..]
      == ["In week 3", "In week 2", "In week 2", "Taught in week 1", "Taught in week 1"]
    tab.click(css("button:not(th button)", showing: "Status"))
    tab.click(css("label", showing: "Free"))
    expect tab.texts(css("tbody a")) == ["Ваш ключ", "Халат готов"]
  })
}

test "staff practice a week's new words and phrases, and a missed card comes back" with test_tabs {
  play(() => {
    _ = Hotel.with_plan()
    tab = invited_member("cy").open_tab("/weeks/2")
    tab.click("Practice")
    for turn, text in ["халат", "готов", "Вот ваш халат", "Номер готов", "халат"] {
      expect not tab.is_visible(text)
      tab.click("Show the Russian")
      expect tab.is_visible(text)
      tab.click(if turn == 0 { "Ask me again" } else { "I knew it" })
    }

    tab.click("Shuffle and start again")
    expect tab.is_visible("4 cards to go")
    tab.visit("/weeks/4/practice")
    expect tab.is_visible("There's nothing to practice in that week.")
  })
}

test "a long course's chart begins just before the next lesson" with test_tabs {
  play(() => {
    team = Hotel()
    team.set(Settings { week_count: 20 })
    for week in 1..=4 { team.teach(week) }
    columns = team.tutor.open_tab("/").texts(css(".overview small"))
    expect columns.first() == "Week 4" and columns.size == 17
  })
}
