// Merging on the Words screen. two_towels.tests has the course, in which a word's meaning is its
// sound.
import test_tabs { BrowserTab, css }
import server/scenarios { TestClient }
import ./hotel { charted, correct_call }
import ./main { play }
import ./people { invited_member }
import ./rows { Settings }
import ./two_towels { TwoTowels }

with scenarios, test_tabs

fn pick(tab: BrowserTab, first: Str, second: Str) {
  tab.click("Merge two words")
  for (field, typed) in [("First word", first), ("Second word", second)] {
    tab.type(field, typed)
    tab.press_in(field, "enter")
  }
}

// Opens the Words screen, and goes as far as the confirmation.
pub fn open_merge(client: TestClient, kept: Str, other: Str) -> BrowserTab {
  tab = client.open_tab("/words")
  pick(tab, kept, other)
  tab.click("Keep {kept}")
  tab
}

pub fn confirm(tab: BrowserTab) { tab.click(css("dialog button.primary")) }

fn can_confirm(tab: BrowserTab) -> Bool { not tab.is_disabled(css("dialog button.primary")) }

pub fn shown_phrases(tab: BrowserTab) -> List<Text> { tab.texts(css("dialog .phrases [lang=ru]")) }
pub fn shown_weeks(tab: BrowserTab) -> List<Text> { tab.texts(css("dialog .consequences li")) }

fn status(tab: BrowserTab, phrase: Str) -> Text {
  row = tab.texts(css(".waiting .phrase a")).find(phrase) else panic("it isn't waiting")
  tab.texts(css(".waiting .status"))[row]
}

fn word_rows(tab: BrowserTab, start: Str) -> List<Text> {
  tab.texts(css("tbody tr")).filter(row => row.starts_with(start))
}

test "the tutor keeps полотенце, and the weeks, the waiting list and the suggestions follow" {
  play(() => {
    TwoTowels { team, spa, .. } = TwoTowels()
    expect status(team.tutor.open_tab("/"), "Вот полотенца") == "Free from week 2"
    tab = open_merge(team.tutor, "полотенце", "полотенца")
    expect tab.texts(css("dialog .phrases li")) == [
      "Вам нужны полотенца Some meaning Housekeeping Week 2",
      "Вот полотенца Some meaning Housekeeping Waiting",
    ]

    expect shown_weeks(tab) == ["Week 2 3 → 2 new words"]
    expect tab.texts(css("dialog .alert")) == [
      "«полотенца» will leave the vocabulary, and «полотенце» will stay as it is. There's no undo.",
    ]

    confirm(tab)
    expect tab.count(css("dialog")) == 0
    expect word_rows(tab, "полотенц") == ["полотенце polotentse polotentse Spa Week 1 4"]
    tab.click("Course")
    expect charted(tab) == [4, 2, 2, 0] and status(tab, "Вот полотенца") == "Free from week 1"
    tab.visit("/weeks/2/practice")
    expect tab.is_visible("3 cards to go")  // вам, нужны and the phrase

    _ = spa.add("Ещё полотенца")
    tab.visit("/linking")
    expect tab.value("Word for полотенца") == "полотенце"
  })
}

test "the tutor merges полотенце into полотенца, which week 1 then teaches" {
  play(() => {
    tab = TwoTowels().team.tutor.open_tab("/words")
    pick(tab, "полотенце", "полотенца")
    expect not can_confirm(tab)
    tab.click("Keep полотенце")
    tab.click("Keep полотенца")
    expect shown_phrases(tab) == ["Вот полотенце", "Ваш ключ, ваше полотенце"]
    expect shown_weeks(tab) == ["Week 2 3 → 2 new words"]
    confirm(tab)
    tab.click("Course")
    expect charted(tab) == [4, 2, 2, 0]
    tab.visit("/weeks/1")
    expect tab.texts(css(".word-cards [lang=ru]")) == ["вот", "полотенца", "ваш", "ключ"]
    expect tab.texts(css(".sheet-phrases [lang=ru]")) == ["Вот ваш ключ", "Вот полотенце"]

    tab.click("Practice")
    tab.click("Show the Russian")
    tab.click("I knew it")
    tab.click("Show the Russian")
    expect tab.texts(css(".flash-card h2, .flash-card [lang=ru]")) == ["polotentsa", "полотенца"]
  })
}

test "an admin merges ваш and ваше, which changes no count and frees a phrase" {
  play(() => {
    (team, phrase) = (TwoTowels().team, "Ваш ключ, ваше полотенце")
    expect status(team.admin.open_tab("/"), phrase) == "Needs 1 new word"
    tab = open_merge(team.admin, "ваш", "ваше")
    expect shown_phrases(tab) == [phrase]
    expect shown_weeks(tab) == ["No week's count would change."]
    confirm(tab)
    tab.click("Course")
    expect charted(tab) == [4, 3, 2, 0] and status(tab, phrase) == "Free from week 1"
    tab.click(phrase)
    expect tab.texts(css("tbody [lang=ru]")) == ["ваш", "ключ", "полотенце"]
  })
}

// A screen that has been offline hasn't heard of a change, so it's the server that refuses.
fn confirm_unaware(tab: BrowserTab) {
  confirm(tab)
  tab.set_network(:ok)
  scenarios.wait(10s)
}

test "if a phrase moves while the merge is shown, it's refused, and the tutor sees it afresh" {
  play(() => {
    TwoTowels { team, towels, .. } = TwoTowels()
    tab = open_merge(team.tutor, "полотенце", "полотенца")
    is_offline = each(false, true)
    if is_offline { tab.set_network(:offline) }
    team.bo.move(towels, 4)
    scenarios.wait(5s)
    before = team.saved()
    expect team.counts() == [4, 0, 3, 2]
    if is_offline { confirm_unaware(tab) } else { confirm(tab) }
    expect tab.has_text(css("dialog .form-error"), "changed") and team.saved() == before
    expect shown_weeks(tab) == ["Week 4 2 → 1 new word"]
    confirm(tab)
    tab.click("Course")
    expect charted(tab) == [4, 0, 3, 1]
  })
}

test "a correction to a spelling that's taken points to a merge, which a low limit doesn't stop" {
  play(() => {
    team = TwoTowels().team
    team.set(Settings { limit: 2, week_count: 4 })
    tab = team.tutor.open_tab("/words")
    tab.click("Correct нужны")
    tab.type("Spelling", "нужна")
    tab.click("Save")
    expect tab.has_text(css("dialog"), "already in the vocabulary. The two can be merged")
    tab.click("Cancel")

    pick(tab, "нужны", "нужна")
    tab.click("Keep нужна")
    expect shown_phrases(tab) == ["Вам нужны полотенца"]
    expect shown_weeks(tab) == ["Week 3 2 → 1 new word"]
    confirm(tab)
    expect word_rows(tab, "нужн") == ["нужна nujna nujna Housekeeping Week 2 2"]
    tab.click("Course")
    expect charted(tab) == [4, 3, 1, 0]
  })
}

test "heads and staff aren't offered a merge, and nor is a word with itself" {
  play(() => {
    team = TwoTowels().team
    for client in [team.bo.client, invited_member("cy")] {
      expect not client.open_tab("/words").is_visible("Merge two words")
    }

    tab = team.tutor.open_tab("/words")
    pick(tab, "ключ", "ключ")
    expect tab.is_visible("A word can't be merged with itself.") and not can_confirm(tab)
  })
}

test "an admin's open screen says why, once the tutor has merged the two the other way" {
  play(() => {
    (team, is_offline) = (TwoTowels().team, each(false, true))
    tab = open_merge(team.admin, "полотенца", "полотенце")
    if is_offline { tab.set_network(:offline) }
    team.merge("полотенце", "полотенца")
    scenarios.wait(5s)
    before = team.saved()
    if is_offline { confirm_unaware(tab) }
    expect tab.texts(css("dialog .alert"))
      == ["One of these words has since been merged or deleted."]
    expect not can_confirm(tab) and team.saved() == before
  })
}

test "the dialog says that a taught word has to be kept, and merges once it is" {
  play(() => {
    team = TwoTowels().team
    team.teach(1)
    tab = open_merge(team.tutor, "полотенца", "полотенце")
    expect tab.is_visible("«полотенце» has been taught, so it has to be the one that's kept.")
    expect not can_confirm(tab)
    tab.click("Keep полотенце")
    confirm(tab)
    tab.click("Course")
    expect charted(tab) == [4, 2, 2, 0]
  })
}

test "a word is found by its meaning, is shown as it's now saved, and is dropped by typing again" {
  play(() => {
    team = TwoTowels().team
    tab = team.tutor.open_tab("/words")
    pick(tab, "VODA", "klyu")
    expect tab.texts(css("dialog fieldset label")) == ["вода voda", "ключ klyuç"]
    tab.click("Keep вода")

    _ = team.admin.send(correct_call(team.word("вода"), it => {
      it.spelling = "воды"
      it.meaning = "water"
    }))

    scenarios.wait(5s)
    expect tab.texts(css("dialog fieldset label")) == ["воды water", "ключ klyuç"]

    tab.type("Second word", "пол")
    expect tab.texts(css("[role=option] [lang=ru]")) == ["полотенце", "полотенца"]
    expect tab.count(css("dialog fieldset")) == 0 and not can_confirm(tab)
    tab.type("Second word", "Вот")
    expect tab.texts(css("dialog fieldset label")) == ["воды water", "вот vot"]
  })
}

test "cancelling changes nothing, and the next merge begins with neither word kept" {
  play(() => {
    team = TwoTowels().team
    (before, tab) = (team.saved(), open_merge(team.tutor, "полотенце", "полотенца"))
    if each(false, true) { tab.click("Cancel") } else { tab.reload() }
    pick(tab, "полотенце", "полотенца")
    expect not tab.is_checked("Keep полотенце") and not can_confirm(tab)
    expect team.saved() == before
  })
}

test "a merge is made, and the dialog closes, whatever the network does" {
  play(() => {
    tab = open_merge(TwoTowels().team.tutor, "полотенце", "полотенца")
    tab.set_network(match each(0..3) {
      0 => :lost_request(1)
      1 => :lost_reply(1)
      else => :repeat(5s)
    })

    confirm(tab)
    scenarios.wait(45s)
    expect tab.count(css("dialog")) == 0
    tab.click("Course")
    expect charted(tab) == [4, 2, 2, 0]
  })
}
