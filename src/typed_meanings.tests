// Saving links never silently drops a meaning that the tutor typed, even if someone has just added
// that word.
import calls { Seen }
import test_tabs { BrowserTab, css, in_row }
import server/scenarios { wait }
import ./hotel { Hotel, seen_by }
import ./linking { Choice, Subject }
import ./main { play }

with scenarios, test_tabs

const save = "Save the links of Замок сломан"

// Opens the form of Ann's «Замок сломан», and types both meanings. Bo has «Вот замок».
fn fill_in(team: Hotel, meaning: Str) -> BrowserTab {
  _ = team.bo.add("Вот замок")
  tab = team.tutor.open_tab("/phrases/{team.ann.add("Замок сломан")}")
  tab.type("Meaning of замок", meaning)
  tab.type("Meaning of сломан", "broken")
  tab
}

// An admin links Bo's phrase, with замок as "castle", and Bo places it in week 1.
fn add_castle(team: Hotel) {
  id = team.saved().phrases[0].id
  choices = [("вот", "here is"), ("замок", "castle")].map(((form, meaning)) => Choice {
    form,
    spelling: form,
    meaning,
  })

  seen = Seen.of(Subject { id, russian: "Вот замок", links: [] })
  expect team.admin.send(Server.linking.link(seen, choices)) is :saved
  team.bo.move(id, 1)
}

// The tutor presses Save once замок has been added, which their page may not have heard.
fn save_too_late(team: Hotel, tab: BrowserTab, is_offline: Bool) {
  if is_offline { tab.set_network(:offline) }
  add_castle(team)
  wait(15s)
  tab.click(save)
  tab.set_network(:ok)
  wait(30s)
}

fn vocabulary_of(team: Hotel) -> List<Text> {
  team.saved().words.map(word => "{word.spelling}: {word.meaning}")
}

test "a new word that has just been given another meaning is refused, until the tutor decides" {
  play(() => {
    team = Hotel()
    tab = fill_in(team, "lock")
    save_too_late(team, tab, each(true, false))
    expect vocabulary_of(team) == ["вот: here is", "замок: castle"]
    expect tab.texts(css(".choice:has([value=замок]) .field-error")) == [
      "«замок» is already in the vocabulary, as “castle”. To keep two words apart, add a hint in brackets. Or save again, to take that word as it is.",
    ]
    expect tab.is_visible("With the tutor") and tab.value("Meaning of сломан") == "broken"

    if each(true, false) {
      tab.type("Word for замок", "замок (дверной)")
      tab.type("Meaning of замок", "lock")
      tab.click(save)
      expect vocabulary_of(team)[2..] == ["замок (дверной): lock", "сломан: broken"]
      expect tab.is_visible("Needs 2 new words")
    } else {
      tab.click(save)
      expect vocabulary_of(team)[1..] == ["замок: castle", "сломан: broken"]
      expect tab.is_visible("Needs 1 new word")
    }
  })
}

test "if it has been given the same meaning, the two are one word, and it's saved at once" {
  play(() => {
    team = Hotel()
    tab = fill_in(team, "castle ")
    save_too_late(team, tab, each(true, false))
    expect vocabulary_of(team) == ["вот: here is", "замок: castle", "сломан: broken"]
    expect tab.is_visible("Needs 1 new word")
  })
}

test "a row keeps its new word, even once another phrase has linked its form to something else" {
  play(() => {
    team = Hotel()
    (first, second) = (team.ann.add("Дети"), team.bo.add("Где дети?"))
    tab = team.tutor.open_tab("/linking")
    tab.type(in_row("Дети", "Meaning of дети"), "children")
    spellings = Map.of(["дети"], form => (Text(form), Text("ребёнок")))
    _ = team.admin.send(hotel.link_call(seen_by(team.admin, second), spellings: spellings))
    wait(15s)
    tab.click("Save the links of Дети")
    expect vocabulary_of(team)[2..] == ["дети: children"]
    expect seen_by(team.tutor, first).word_ids == [team.word("дети").id]
  })
}
