// What the tutor's form begins with, once a phrase that was linked has been reworded.
import calls { Seen }
import test_tabs { BrowserTab, css }
import server/scenarios { kill, start }
import ./hotel { Hotel, correct_call, seen_by }
import ./main { play }
import ./phrases
import ./vocabulary

with scenarios, test_tabs

const lock = "замок (дверной)"

fn delete(team: Hotel, spelling: Str) {
  team.tutor.send(Server.vocabulary.delete(Seen.of(team.word(spelling))))
}

fn suggested(tab: BrowserTab, forms: [Str]) -> List<Text> {
  forms.map(form => tab.value("Word for {form}"))
}

test "a reworded phrase is unlinked, but its form begins with its own word for замок" {
  play(() => {
    team = Hotel()
    castle = team.linked(team.bo, "Это замок")
    id = team.ann.add("Замок сломан")
    team.link(id, [("замок", lock)])
    team.ann.reword(id, it => { it.russian = "Ваш замок сломан" })
    expect team.ann.move(id, 1) fails e
      and e.message == "The tutor has to link this phrase before it can go in a week."

    tab = team.tutor.open_tab("/linking")
    expect suggested(tab, ["ваш", "замок", "сломан"]) == ["ваш", lock, "сломан"]
    expect tab.count(css(".verdict input")) == 1
    tab.type("Meaning of ваш", "your")
    tab.click("Save the links of Ваш замок сломан")
    expect seen_by(team.tutor, id).word_ids == ["ваш", lock, "сломан"].map(it => team.word(it).id)
    expect seen_by(team.tutor, castle).word_ids == ["это", "замок"].map(it => team.word(it).id)
  })
}

test "дети begins as ребёнок after two rewordings and a restart, until that's merged or deleted" {
  play(() => {
    team = Hotel()
    id = team.ann.add("Где дети?")
    team.link(id, [("дети", "ребёнок")])
    _ = team.linked(team.bo, "Вот малыш")
    for text in ["Где ваши дети?", "Где же ваши дети?"] {
      team.ann.reword(id, it => { it.russian = text })
    }

    kill()
    start([])
    tab = team.tutor.open_tab(each("/linking", "/phrases/{id}"))
    expect suggested(tab, ["дети"]) == ["ребёнок"]

    is_merged = each(true, false)
    if is_merged { team.merge("малыш", "ребёнок") } else { delete(team, "ребёнок") }
    tab.reload()
    expect suggested(tab, ["дети"]) == [if is_merged { "малыш" } else { "дети" }]
    expect tab.is_visible("Meaning of дети") != is_merged
  })
}

test "a reworded phrase's form begins with its word as that has since been corrected" {
  play(() => {
    team = Hotel()
    id = team.ann.add("Где дети?")
    tab = team.tutor.open_tab("/linking")
    tab.type("Meaning of где", "where")
    tab.type("Word for дети", "ребёнка")
    tab.type("Meaning of дети", "child")
    tab.click("Save the links of Где дети?")
    team.ann.reword(id, it => { it.russian = "Где ваши дети?" })
    _ = team.tutor.send(correct_call(team.word("ребёнка"), it => { it.spelling = "ребёнок" }))

    tab.reload()
    expect suggested(tab, ["дети"]) == ["ребёнок"]
    expect tab.texts(css(".verdict"))[2] == "child In the vocabulary"
  })
}

test "what's remembered of a phrase goes once it's linked again, or deleted" {
  play(() => {
    team = Hotel()
    id = team.linked(team.ann, "Замок сломан")
    team.ann.reword(id, it => { it.russian = "Сломан замок" })
    expect team.saved().former_links.keys() == [id]
    if each(true, false) {
      team.link(id, [("замок", lock)])
    } else {
      team.ann.client.send(Server.phrases.delete(Seen.of(seen_by(team.ann.client, id))))
    }

    expect team.saved().former_links.size == 0
  })
}

// ## Against a plain model
// Ann has the first phrase and Bo the second. Both begin with the first of these wordings.

const wordings: [Str] = ["замок дети", "дети замок", "дети", "вот замок"]
const pool: [Str] = ["один", "два", "три"]

type Position = Int where 0 <= it <= 1
type WordingNumber = Int where 0 <= it <= 3
type WordNumber = Int where 0 <= it <= 2

// `link` has a word for each of the phrase's forms.
type Step =
  | link(at: Position, words: [WordNumber; 2], skips_first: Bool)
  | reword(at: Position, wording: WordingNumber)
  | merge(kept: WordNumber, other: WordNumber)
  | delete(WordNumber)

// `linked` has each form's word now, and `last` the one that it was last linked to.
data ModelPhrase { text: Text, linked: Map<Text, Text> = Map(), last: Map<Text, Text> = Map() }

fn take_step(team: Hotel, ids: [Text], edit model: List<ModelPhrase>, step: Step) {
  vocabulary_now = team.saved().words.map(it => Text(it.spelling))
  match step {
    :link(at, words, skips_first) => {
      forms = model[at].text.words().list().map(form => Text(form))
      if skips_first and forms.size == 1 { return }
      model[at].linked = Map()
      for row, form in forms {
        if skips_first and row == 0 { continue }
        model[at].linked[form] = pool[words[row]]
        model[at].last[form] = pool[words[row]]
      }

      team.link(ids[at], forms.map(form => (copy form, model[at].linked.get(form) else "")))
    }
    :reword(at, wording) => {
      [team.ann, team.bo][at].reword(ids[at], it => { it.russian = wordings[wording] })
      if model[at].text != wordings[wording] { model[at].linked = Map() }
      model[at].text = wordings[wording]
    }
    :merge(first, second) => {
      (kept, other) = (pool[first], pool[second])
      if kept == other or not vocabulary_now.has(kept) or not vocabulary_now.has(other) { return }
      team.merge(kept, other)
      for edit phrase in model {
        for form in phrase.last.keys() {
          if phrase.last.get(form) != other { continue }
          phrase.last[form] = kept
          if phrase.linked.has(form) { phrase.linked[form] = kept }
        }
      }
    }
    :delete(number) => {
      word = pool[number]
      if not vocabulary_now.has(word) or model.any(it => it.linked.values().has(word)) { return }
      delete(team, word)
      for edit phrase in model { phrase.last.retain((_, it) => it != word) }
    }
  }
}

test "whatever happens, an unlinked form begins with the word that it last had in that phrase" (
  opening: [[WordNumber; 2]; 2],
  steps: List<Step>,
  final_wording: WordingNumber,
) {
  set_time_limit(5m)
  play(() => {
    team = Hotel()
    ids = [team.ann, team.bo].map(head => head.add(wordings[0]))
    var model = List.filled(2, ModelPhrase { text: wordings[0] })
    first_links = [0, 1].map(at => Step.link(at, opening[at], false))
    for step in first_links + steps + [Step.reword(0, final_wording)] {
      take_step(team, ids, edit model, step)
    }

    tab = team.tutor.open_tab("/")
    for at, phrase in model {
      expect seen_by(team.tutor, ids[at]).links.size == phrase.linked.size
      if phrase.linked.size > 0 { continue }
      tab.visit("/phrases/{ids[at]}")
      forms = phrase.text.words().list()
      expect suggested(tab, forms) == forms.map(
        form => Text(phrase.last.get(form) else model[1 - at].linked.get(form) else form)
      )
    }
  })
}
