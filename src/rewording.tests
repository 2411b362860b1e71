// What the tutor's form begins with, once a phrase that was linked has been reworded.
import calls { Seen }
import test_tabs { BrowserTab, css }
import server/scenarios { kill, start }
import ./hotel { Hotel, link_call, seen_by }
import ./main { play }
import ./two_towels { confirm_call }
import ./merging
import ./vocabulary

with scenarios, test_tabs

const lock = "замок (дверной)"

// Links each form to the word that's spelled like it, apart from this one.
fn link(team: Hotel, id: Str, form: Str, spelling: Str) {
  spellings = Map.of([form], it => (Text(it), Text(spelling)))
  expect team.tutor.send(link_call(seen_by(team.tutor, id), spellings: spellings)) is :saved
}

fn merge(team: Hotel, kept: Str, other: Str) {
  shown = team.tutor.send(Server.merging.preview(team.word(kept).id, team.word(other).id))
  team.tutor.send(confirm_call(shown))
}

fn delete(team: Hotel, spelling: Str) {
  team.tutor.send(Server.vocabulary.delete(Seen.of(team.word(spelling))))
}

fn suggested(tab: BrowserTab, forms: [Str]) -> List<Text> {
  forms.map(form => tab.value("Word for {form}"))
}

test "a reworded phrase is unlinked, but its form begins with its own word for замок" {
  play(() => {
    team = Hotel()
    castle = team.linked(team.bo, "Это замок")
    id = team.ann.add("Замок сломан")
    link(team, id, "замок", lock)
    team.ann.reword(id, "Ваш замок сломан")
    expect team.ann.move(id, 1) fails e
      and e.message == "The tutor has to link this phrase before it can go in a week."

    tab = team.tutor.open_tab("/linking")
    expect suggested(tab, ["ваш", "замок", "сломан"]) == ["ваш", lock, "сломан"]
    expect tab.count(css(".verdict input")) == 1
    tab.type("Meaning of ваш", "your")
    tab.click("Save the links of Ваш замок сломан")
    expect seen_by(team.tutor, id).word_ids == ["ваш", lock, "сломан"].map(it => team.word(it).id)
    expect seen_by(team.tutor, castle).word_ids == ["это", "замок"].map(it => team.word(it).id)
  })
}

test "дети begins as ребёнок after two rewordings and a restart, until that's merged or deleted" {
  play(() => {
    team = Hotel()
    id = team.ann.add("Где дети?")
    link(team, id, "дети", "ребёнок")
    _ = team.linked(team.bo, "Вот малыш")
    for text in ["Где ваши дети?", "Где же ваши дети?"] { team.ann.reword(id, text) }
    kill()
    start([])
    tab = team.tutor.open_tab(each("/linking", "/phrases/{id}"))
    expect suggested(tab, ["дети"]) == ["ребёнок"]

    is_merged = each(true, false)
    if is_merged { merge(team, "малыш", "ребёнок") } else { delete(team, "ребёнок") }
    tab.reload()
    expect suggested(tab, ["дети"]) == [if is_merged { "малыш" } else { "дети" }]
    expect tab.is_visible("Meaning of дети") != is_merged
  })
}
