import tasks
import test_tabs { css }
import server/scenarios { becomes_true }
import ./hotel { Hotel, correct_call, link_call, mark_call, move_call, seen_by }
import ./main { play }
import ./people { invited_member }
import ./phrases

with scenarios

test "only the tutor sets the limit, and marks a week as taught" {
  play(() => {
    team = Hotel()
    change = Edit.of(Settings {}, Settings { limit: 50 })
    for other in [team.ann.client, invited_member("cy")] {
      expect other.send(Server.teaching.change_settings(change)) fails e
        and e.message == "Only the tutor can change the course's settings."
      expect other.send(mark_call(team.saved(), 1)) fails e
        and e.message == "Only the tutor can mark a week as taught."
    }
  })
}

test "weeks are marked in order, and once" {
  play(() => {
    team = Hotel()
    team.set(Settings { week_count: 2 })
    expect team.teach(2) fails e and e.message == "Weeks are taught in order, so mark week 1 first."
    team.teach(1)
    expect team.teach(1) fails e and e.message == "Week 1 has already been marked as taught."
    team.teach(2)
    expect team.teach(3) fails e and e.message == "The course has no week 3."
  })
}

test "nothing enters, leaves or changes in a taught week" {
  play(() => {
    team = Hotel()
    (ann, id) = (team.ann.client, team.placed(team.ann, "Ваш ключ", 1))
    team.teach(1)
    phrase = seen_by(ann, id)

    refusal = "That phrase's week has been taught, so it can't be changed."
    for to in [some(2), none] {
      expect team.ann.move(id, to) fails e and e.message == refusal
    }

    expect team.ann.reword(id, it => { it.note = "At the desk" }) fails e and e.message == refusal
    expect ann.send(Server.phrases.delete(Seen.of(phrase))) fails e and e.message == refusal
    expect team.link(id) fails e and e.message == refusal
    expect team.placed(team.bo, "Ключ", 1) fails e
      and e.message == "Week 1 has been taught, so it can't be changed."
  })
}

test "a week can't be marked while it's over the limit, and then keeps the limit that it had" {
  play(() => {
    team = Hotel()
    _ = team.placed(team.ann, "Вот ваш ключ", 1)
    team.set(Settings { limit: 2 })
    expect team.teach(1) fails e and e.message == "Week 1 has 3 new words, and the limit is 2."
    team.set(Settings { limit: 3 })
    team.teach(1)
    team.set(Settings { limit: 1 })
    expect team.saved().lessons.map(lesson => lesson.limit) == [3]
  })
}

test "the course can't be cut short of a week that's taught or has a phrase" {
  play(() => {
    team = Hotel()
    for week in [1, 2] { team.teach(week) }
    expect team.set(Settings { week_count: 1 }) fails e
      and e.message.starts_with("Week 2 is in use")
    _ = team.placed(team.ann, "Ваш ключ", 5)
    expect team.set(Settings { week_count: 4 }) fails e
      and e.message.starts_with("Week 5 is in use")
    team.set(Settings { week_count: 5 })
  })
}

test "if a head adds to a week just as the tutor marks it, one of them is refused" {
  play(() => {
    team = Hotel()
    id = team.linked(team.ann, "Ваш ключ")
    shown = team.saved()
    racers = [(team.tutor, mark_call(shown, 1)), (team.ann.client, move_call(shown, id, 1))]
    replies = simulate(only: [], () => tasks.map_index(2, i => racers[i].0.post_call(racers[i].1)))
    expect replies.count(reply => reply.status() == 200) == 1
    expect team.saved().lessons.is_empty() == (seen_by(team.admin, id).week == 1)
  })
}

test "the tutor can't mark a week from a screen that lacks one of its phrases" {
  play(() => {
    team = Hotel()
    stale = mark_call(team.saved(), 1)
    _ = team.placed(team.ann, "Ваш ключ", 1)
    expect team.tutor.send(stale) fails e and e.message.starts_with("Week 1 has just changed.")
  })
}

// ## Through the page
// The answers were worked out by hand from `Hotel.with_plan`.

test "a week's sheet has its new words, those already met, and what would come free"
    with test_tabs {
  play(() => {
    tab = Hotel.with_plan().ann.client.open_tab("/weeks/1")
    expect not tab.is_visible("Mark as taught") and not tab.is_visible("Already met")
    expect tab.texts(css(".free-phrases a")) == ["Ваш ключ"]

    tab.click("Next week")
    expect tab.texts(css(".word-cards [lang=ru]")) == ["халат", "готов"]
    expect tab.texts(css(".sheet-phrases .sound")) == ["vot vaş halat", "nomer gotov"]
    expect tab.texts(css(".met li")) == ["вот", "ваш", "номер"]
    expect tab.texts(css(".free-phrases a")) == ["Халат готов", "Ваш ключ"]

    tab.click("Next week")
    expect tab.is_visible("This week introduces no words.")
    expect tab.texts(css(".met")) == ["In week 1 ключ", "In week 2 готов"]
    tab.visit("/weeks/5")
    expect tab.is_visible("The course has no week 5.")
  })
}

test "the tutor marks the next week as taught, and its heads lose their buttons" with test_tabs {
  play(() => {
    team = Hotel.with_plan()
    (tab, head) = (team.tutor.open_tab("/weeks/2"), team.ann.client.open_tab("/phrases"))
    head.click("Вот ваш ключ")
    expect head.is_visible("Reword") and not tab.is_visible("Mark as taught")
    tab.click("Previous week")
    tab.click("Mark as taught")
    tab.set_network(:lost_reply(1), only: "/_calls/teaching/mark_taught")
    tab.click("Mark it")
    expect becomes_true(45s, () => tab.is_visible("Marked as taught on Mar 1"))
    expect becomes_true(15s, () => not head.is_visible("Reword"))
    expect team.saved().lessons.size == 1 and tab.count(css(".free-phrases")) == 0
  })
}

test "a phrase that arrives while the tutor is confirming isn't locked in unseen" with test_tabs {
  play(() => {
    team = Hotel.with_plan()
    tab = team.tutor.open_tab("/weeks/1")
    tab.click("Mark as taught")
    _ = team.placed(team.bo, "Вот номер", 1)
    expect becomes_true(15s, () => tab.count(css(".sheet-phrases li")) == 3)
    tab.click("Mark it")
    expect team.saved().lessons.is_empty() and tab.has_text(css("body"), "changed")

    team.set(Settings { limit: 3 })
    expect becomes_true(15s, () => tab.is_disabled("Mark as taught"))
  })
}

test "a word that an admin changes while the tutor is confirming isn't locked in unseen"
    with test_tabs {
  play(() => {
    team = Hotel.with_plan()
    tab = team.tutor.open_tab("/weeks/1")
    tab.click("Mark as taught")
    _ = team.admin.send(correct_call(team.word("ключ"), it => { it.spelling = "клюв" }))
    expect becomes_true(15s, () => tab.has_text(css(".word-cards"), "клюв"))
    tab.click("Mark it")
    expect team.saved().lessons.is_empty() and tab.has_text(css("body"), "changed")

    tab.click("Mark as taught")
    tab.click("Mark it")
    expect team.saved().lessons.size == 1
  })
}

type Meanwhile =
  | add_phrase
  | postpone
  | add_note
  | relink
  | respell
  | redefine
  | raise_limit
  | add_weeks

// Makes a change to one of the first two weeks, or to the whole course.
fn happen(team: Hotel, meanwhile: Meanwhile, week: Int) {
  id = team.saved().phrases[week].id
  (first_form, word) = if week == 1 { ("ваш", "номер") } else { ("вот", "халат") }
  match meanwhile {
    :add_phrase => _ = team.placed(team.bo, "Вот номер", week)
    :postpone => team.bo.move(id, 3)
    :add_note => team.bo.reword(id, it => { it.note = "At the door" })
    :relink => expect team.admin.send(link_call(team.saved(), id, [(first_form, "")])) is :saved
    :respell => _ = team.admin.send(correct_call(team.word(word), it => { it.spelling = "другое" }))
    :redefine =>
      _ = team.admin.send(correct_call(team.word(word), it => { it.meaning = "Something else" }))
    :raise_limit => team.set(Settings { limit: 5, week_count: 4 })
    :add_weeks => team.set(Settings { limit: 4, week_count: 5 })
  }
}

fn first_sheet(team: Hotel) -> List<Text> {
  team.tutor.open_tab("/weeks/1")
    .texts(css(".tally, .word-cards li, .sheet-phrases li, .sheet-phrases mark"))
}

test "an old screen marks a week just if that week's sheet still reads the same" with test_tabs {
  set_time_limit(2m)
  play(() => {
    team = Hotel.with_plan()
    (seen, marking) = (first_sheet(team), mark_call(team.saved(), 1))
    happen(team, Meanwhile.all[each(0..Meanwhile.all.size)], each(1, 2))
    is_unchanged = first_sheet(team) == seen
    expect (team.tutor.send(marking) succeeds) == is_unchanged
  })
}
