// Drafting a proposal through the page. The answers were worked out by hand from full_weeks.tests.
import calls { Seen }
import test_tabs { BrowserTab, css }
import server/scenarios { TestClient, becomes_true, wait }
import ./full_weeks { FullWeeks }
import ./hotel { seen_by }
import ./main { play }
import ./people { invited_member }
import ./phrases
import ./rows { Settings }

with scenarios, test_tabs

// Week 0 is the waiting list.
fn add_move(tab: BrowserTab, russian: Str, week: Int) {
  tab.type("Add a phrase to move", russian)
  tab.press("enter")
  tab.type("Where {russian} goes", "{week}")
}

fn new_draft(client: TestClient) -> BrowserTab {
  tab = client.open_tab("/proposals")
  tab.click("New proposal")
  tab
}

test "the tutor drafts two moves that only fit together, in either order, and sends them" {
  play(() => {
    course = FullWeeks()
    tab = new_draft(course.team.tutor)
    expect tab.is_disabled("Send")
    var moves: List<(Text, Int)> = [("Вот ваш ключ", 2), ("Ещё кофе", 1)]
    if each(true, false) { moves.reverse() }
    add_move(tab, moves[0].0, moves[0].1)
    expect tab.is_disabled("Send")
      and tab.texts(css("main .alert")) == [
        "Week {moves[0].1} would have 6 new words. The limit is 4. It can't be sent until it fits.",
      ]

    add_move(tab, moves[1].0, moves[1].1)
    expect tab.texts(css(".shifts > li"))
      == ["From week 1 to week 2 ваш ключ", "From week 2 to week 1 ещё кофе"]
    expect tab.texts(css(".tallies > li")) == ["Week 1 4 → 4 new words", "Week 2 4 → 4 new words"]
    expect tab.is_visible("Front Office and Restaurant will be asked to agree.")
    tab.type("Reason (optional)", "Breakfast comes first")
    tab.click("Send")
    expect tab.address() == "/proposals" and tab.is_visible("“Breakfast comes first”")
    expect tab.texts(css(".answers .status")) == ["Still to agree", "Still to agree"]
    expect course.places() == [1, 1, 2, 2, 0]
  })
}

test "a draft that overfills a week shows that, and can't be sent" {
  play(() => {
    tab = new_draft(FullWeeks().desk.client)
    add_move(tab, "Вот ваш ключ", 3)
    expect tab.texts(css(".tallies > li"))
      == ["Week 1 4 → 2 new words", "Week 2 4 → 5 new words", "Week 3 0 → 1 new word"]
    expect tab.texts(css(".tallies .danger b")) == ["Week 2"] and tab.is_disabled("Send")
  })
}

test "a head's draft of their own phrases outlasts a reload, and is made on sending" {
  play(() => {
    course = FullWeeks()
    tab = new_draft(course.desk.client)
    add_move(tab, "Вот халат", 4)
    add_move(tab, "Вот ваш ключ", 0)
    add_move(tab, "Ваш паспорт", 1)
    expect tab.is_visible("Spa will be asked to agree.")
    tab.click("Take out Вот халат")
    wait(1s)
    tab.reload()
    expect tab.is_visible("These are your department's phrases, so they'll move at once.")
    tab.click("Send")
    expect tab.is_visible("The moves are made.") and course.places() == [1, 0, 2, 2, 1]
  })
}

test "a draft offers each linked, untaught phrase once, and the open weeks" {
  play(() => {
    course = FullWeeks()
    _ = course.spa.add("Сауна")
    course.team.teach(1)
    tab = new_draft(course.spa.client)
    add_move(tab, "Ещё кофе", 3)
    expect tab.texts(css(".steps option"))
      == ["Choose a week…", "Week 2 → week 3", "Week 2 → week 4", "Week 2 → waiting list"]
    tab.type("Add a phrase to move", "meaning")
    expect tab.texts(css("[role=option] [lang=ru]")) == ["Ваш стол готов", "Ваш паспорт"]
    tab.type("Add a phrase to move", "front")
    tab.press("enter")
    expect tab.texts(css(".fault")) == ["Each phrase has to go somewhere other than where it is."]
    expect tab.is_disabled("Send")
  })
}

test "a draft takes eight moves and no more, and a reason of up to 300 characters" {
  play(() => {
    course = FullWeeks()
    ids = List.filled_by(8, at => course.team.linked(course.spa, "Вот ".repeat(at + 1)))
    tab = course.team.tutor.open_tab(
      "/proposals/new?moves={ids[1..].map(id => "{id}-4").join(".")}"
    )
    add_move(tab, "Ещё кофе", 4)
    expect tab.count(css(".steps > li")) == 8 and not tab.is_visible("Add a phrase to move")
    tab.type("Reason (optional)", "я".repeat(301))
    tab.click("Send")
    expect tab.is_visible("Keep the reason to 300 characters.") and course.listed().open.is_empty()
    tab.type("Reason (optional)", "я".repeat(300))
    tab.click("Send")
    expect course.listed().open[0].request.moves.size == 8
  })
}

test "if a draft's words change while it's being read, the first press is stopped" {
  play(() => {
    course = FullWeeks()
    tab = course.desk.client.open_tab("/proposals/new?moves={course.passport}-1.{course.robe}-4")
    _ = course.team.placed(course.spa, "Ваш халат", 3)
    expect becomes_true(15s, () => tab.is_visible("From week 1 to week 3"))
    tab.click("Send")
    expect course.listed().open.is_empty() and tab.has_text(css("form"), "changed")
    tab.click("Send")
    expect course.listed().open.size == 1
  })
}

test "a draft says which of its moves have been overtaken, and can be sent once they're mended" {
  play(() => {
    course = FullWeeks()
    FullWeeks { team, desk, robe, coffee, passport, .. } = course
    tab = team.tutor.open_tab("/proposals/new?moves={passport}-3.{robe}-3.{coffee}-4")
    desk.client.send(Server.phrases.delete(Seen.of(seen_by(desk.client, passport))))
    team.teach(1)
    team.set(Settings { limit: 4, week_count: 3 })
    expect becomes_true(
      15s,
      () => tab.texts(css(".fault")) == [
        "That phrase has been deleted.",
        "Week 1 has been taught, so it can't be changed.",
        "The course has no week 4.",
      ],
    )

    tab.type("Where Ещё кофе goes", "3")
    tab.click("Take out Вот халат")
    expect tab.is_disabled("Send")
    tab.click("Take out the deleted phrase")
    expect tab.is_enabled("Send")
  })
}

test "a member of staff isn't offered a draft" {
  play(() => {
    tab = invited_member("cy").open_tab("/proposals")
    expect not tab.is_visible("New proposal")
    tab.visit("/proposals/new")
    expect tab.is_visible("Only a head or the tutor can send a proposal.")
  })
}

test "a draft is sent once, whatever the network does" {
  play(() => {
    course = FullWeeks()
    tab = course.desk.client.open_tab("/proposals/new?moves={course.passport}-1.{course.robe}-3")
    tab.set_network(each(:lost_request(1), :lost_reply(1), :repeat(5s)))
    tab.click("Send")
    wait(45s)
    expect tab.address() == "/proposals" and course.listed().open.size == 1
  })
}
