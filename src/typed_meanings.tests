// Saving links never silently drops a meaning that the tutor typed, even if someone has just added
// that word.
import calls { Seen }
import tasks
import test_tabs { BrowserTab, css, in_row }
import server/scenarios { wait }
import ./hotel { Hotel, link_call, seen_by }
import ./linking { Choice, Subject }
import ./main { play }
import ./rows { Meaning, Spelling }

with scenarios, test_tabs

const save = "Save the links of Замок сломан"

// Opens the form of Ann's «Замок сломан», and types both meanings. Bo has «Вот замок».
fn fill_in(team: Hotel, meaning: Str) -> BrowserTab {
  _ = team.bo.add("Вот замок")
  tab = team.tutor.open_tab("/phrases/{team.ann.add("Замок сломан")}")
  tab.type("Meaning of замок", meaning)
  tab.type("Meaning of сломан", "broken")
  tab
}

// An admin links Bo's phrase, with замок as "castle", and Bo places it in week 1.
fn add_castle(team: Hotel) {
  id = team.saved().phrases[0].id
  choices = [("вот", "here is"), ("замок", "castle")].map(((form, meaning)) => Choice {
    form,
    spelling: form,
    meaning,
  })

  seen = Seen.of(Subject { id, russian: "Вот замок", links: [] })
  expect team.admin.send(Server.linking.link(seen, choices)) is :saved
  team.bo.move(id, 1)
}

// The tutor presses Save once замок has been added, which their page may not have heard.
fn save_too_late(team: Hotel, tab: BrowserTab, is_offline: Bool) {
  if is_offline { tab.set_network(:offline) }
  add_castle(team)
  wait(15s)
  tab.click(save)
  tab.set_network(:ok)
  wait(30s)
}

fn vocabulary_of(team: Hotel) -> List<Text> {
  team.saved().words.map(word => "{word.spelling}: {word.meaning}")
}

test "a new word that has just been given another meaning is refused, until the tutor decides" {
  play(() => {
    team = Hotel()
    tab = fill_in(team, "lock")
    save_too_late(team, tab, each(true, false))
    expect vocabulary_of(team) == ["вот: here is", "замок: castle"]
    expect tab.texts(css(".choice:has([value=замок]) .field-error")) == [
      "«замок» is already in the vocabulary, as “castle”. To keep two words apart, add a hint in brackets. Or save again, to take that word as it is.",
    ]
    expect tab.is_visible("With the tutor") and tab.value("Meaning of сломан") == "broken"

    if each(true, false) {
      tab.type("Word for замок", "замок (дверной)")
      tab.type("Meaning of замок", "lock")
      tab.click(save)
      expect vocabulary_of(team)[2..] == ["замок (дверной): lock", "сломан: broken"]
      expect tab.is_visible("Needs 2 new words")
    } else {
      tab.click(save)
      expect vocabulary_of(team)[1..] == ["замок: castle", "сломан: broken"]
      expect tab.is_visible("Needs 1 new word")
    }
  })
}

test "a new word that has just been given the same meaning is that word, and is saved at once" {
  play(() => {
    team = Hotel()
    tab = fill_in(team, "castle ")
    save_too_late(team, tab, each(true, false))
    expect vocabulary_of(team) == ["вот: here is", "замок: castle", "сломан: broken"]
    expect tab.is_visible("Needs 1 new word") and not tab.has_text(css("body"), "You had typed")
  })
}

test "a row keeps its new word, even once another phrase has linked its form to something else" {
  play(() => {
    team = Hotel()
    (first, second) = (team.ann.add("Дети"), team.bo.add("Где дети?"))
    tab = team.tutor.open_tab("/linking")
    tab.type(in_row("Дети", "Meaning of дети"), "children")
    _ = team.admin.send(link_call(team.saved(), second, [("дети", "ребёнок")]))
    wait(15s)
    tab.click("Save the links of Дети")
    expect vocabulary_of(team)[2..] == ["дети: children"]
    expect seen_by(team.tutor, first).word_ids == [team.word("дети").id]
  })
}

test "each row is refused in its turn, even if it's the tutor's own last save that took its word" {
  play(() => {
    team = Hotel()
    _ = (team.bo.add("Сломан замок"), team.ann.add("Замок сломан"))
    tab = team.tutor.open_tab("/linking")
    for (text, lock, broken) in [
      ("Сломан замок", "castle", "ruined"), ("Замок сломан", "lock", "broken"),
    ] {
      tab.type(in_row(text, "Meaning of замок"), lock)
      tab.type(in_row(text, "Meaning of сломан"), broken)
    }

    tab.click("Save the links of Сломан замок")
    for meaning in ["castle", "ruined"] {
      tab.click(save)
      expect tab.has_text(css(".field-error"), meaning) and team.saved().phrases[1].links.is_empty()
    }

    tab.click(save)
    expect vocabulary_of(team) == ["сломан: ruined", "замок: castle"]
    expect team.saved().phrases[1].links.size == 2
  })
}

// An admin adds a word, by linking a new phrase of Bo's that has just this form.
fn add_word(team: Hotel, form: Str, spelling: Spelling, meaning: Meaning) {
  seen = Seen.of(Subject { id: team.bo.add(form), russian: form, links: [] })
  expect team.admin.send(Server.linking.link(seen, [Choice { form, spelling, meaning }])) is :saved
  wait(15s)
}

fn error_at(tab: BrowserTab, form: Str) -> Text {
  expect tab.count(css(".field-error")) == 1
  tab.texts(css(".choice:has([type=hidden][value={form}]) .field-error")).join("")
}

test "a meaning outlasts another row's refusal, and a retyped word is refused afresh" {
  play(() => {
    team = Hotel()
    id = team.ann.add("Сломан замок")
    (tab, button) = (team.tutor.open_tab("/phrases/{id}"), "Save the links of Сломан замок")
    tab.type("Meaning of замок", "lock")
    add_word(team, "замок", "замок", "castle")
    tab.click(button)
    expect error_at(tab, "сломан") == "Say what this new word means."
    tab.type("Meaning of сломан", "broken")
    tab.click(button)
    expect error_at(tab, "замок").contains("“castle”")
    expect vocabulary_of(team) == ["замок: castle"] and seen_by(team.tutor, id).links.is_empty()

    tab.type("Word for замок", "замок (дверной)")
    tab.type("Meaning of замок", "lock")
    add_word(team, "замки", "замок (дверной)", "latch")
    tab.click(button)
    expect error_at(tab, "замок").contains("“latch”")
    tab.click(button)
    expect tab.is_visible("Needs 2 new words")
    expect vocabulary_of(team) == ["замок: castle", "замок (дверной): latch", "сломан: broken"]
  })
}

test "a meaning that was refused is sent again for another new word, without being retyped" {
  play(() => {
    team = Hotel()
    tab = fill_in(team, "lock")
    save_too_late(team, tab, false)
    tab.type("Word for замок", "замок (дверной)")
    tab.press("tab")
    expect tab.value("Meaning of замок") == "lock"
    add_word(team, "замки", "замок (дверной)", "latch")
    tab.click(save)
    expect error_at(tab, "замок").contains("“latch”")
  })
}

test "one row's refusal doesn't drop another's meaning, even if the rows then change places" {
  play(() => {
    team = Hotel()
    tab = fill_in(team, "lock")
    save_too_late(team, tab, false)
    add_word(team, "сломан", "сломан", "ruined")
    team.ann.reword(team.saved().phrases[1].id, it => { it.russian = "Сломан замок" })
    wait(15s)
    expect tab.value("Meaning of сломан") == "broken" and not tab.is_visible("Meaning of замок")
  })
}

test "a tutor who types a meaning and then chooses a word of the vocabulary isn't refused" {
  play(() => {
    team = Hotel()
    _ = team.linked(team.bo, "Замки")
    tab = fill_in(team, "lock")
    if each(true, false) {
      tab.click("A form of замки?")
    } else {
      tab.type("Word for замок", "замки")
    }

    expect not tab.is_visible("Meaning of замок")
    tab.click(save)
    expect vocabulary_of(team) == ["замки: zamki", "сломан: broken"]
    expect not tab.has_text(css("body"), "You had typed")
  })
}

test "a meaning that's typed comes back after a reload, and still isn't dropped" {
  play(() => {
    team = Hotel()
    tab = fill_in(team, "lock")
    tab.reload()
    expect tab.value("Meaning of замок") == "lock" and tab.value("Meaning of сломан") == "broken"
    save_too_late(team, tab, false)
    expect tab.has_text(css(".field-error"), "castle")
  })
}

test "a double click on Save isn't taken for saving again" {
  play(() => {
    team = Hotel()
    tab = fill_in(team, "lock")
    add_castle(team)
    wait(15s)
    tab.double_click(save)
    wait(15s)
    expect tab.has_text(css(".field-error"), "castle") and tab.is_visible("With the tutor")
  })
}

test "of two people who add a word at once with different meanings, just one is refused" {
  play(() => {
    team = Hotel()
    (linkers, meanings) = ([team.tutor, team.admin], ["lock", "castle"])
    ids = [team.ann, team.bo].map(head => head.add("Замок"))
    _ = simulate(only: [], () => tasks.map_index(2, i => {
      seen = Seen.of(Subject { id: ids[i], russian: "Замок", links: [] })
      choice = Choice { form: "замок", spelling: "замок", meaning: meanings[i] }
      linkers[i].post_call(Server.linking.link(seen, [choice]))
    }))

    winners = [0, 1].filter(i => not seen_by(team.tutor, ids[i]).links.is_empty())
    expect winners.size == 1 and vocabulary_of(team) == ["замок: {meanings[winners[0]]}"]
  })
}
