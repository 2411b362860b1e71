// The Proposals screen. The answers were worked out by hand from full_weeks.tests.
import calls { Seen }
import test_tabs { BrowserTab, css }
import server/scenarios { TestClient, becomes_true, wait }
import ./departments
import ./full_weeks { FullWeeks }
import ./hotel { Hotel, charted, seen_by, send_call }
import ./main { play }
import ./old_courses { play_old_course }
import ./people { invited_member }
import ./phrases
import ./rows { Settings }
import ./proposals
import ./moves

with scenarios, test_tabs

fn link_text(tab: BrowserTab) -> Text { tab.texts(css("nav a[href='/proposals']"))[0] }

fn buttons(client: TestClient) -> List<Text> {
  client.open_tab("/proposals").texts(css(".proposal button"))
}

test "anyone who is signed in reads what a proposal would do, and who has still to agree" {
  play(() => {
    course = FullWeeks()
    tab = invited_member("cy").open_tab("/")
    tab.click("Proposals")
    expect tab.is_visible("No proposal is open.") and not tab.is_visible("Closed")
    _ = course.ask_spa()
    expect becomes_true(15s, () => tab.is_visible("From Ann"))
    expect tab.is_visible("“Check-in needs it”")
    expect tab.texts(css(".proposal .phrases > li")) == [
      "Ваш паспорт Some meaning Front Office Waiting list → week 1",
      "Вот халат Some meaning Spa Week 1 → week 3",
    ]
    expect tab.texts(css(".shifts > li")) == ["Into week 1 паспорт", "From week 1 to week 3 халат"]
    expect tab.texts(css(".tallies > li")) == ["Week 1 4 → 4 new words", "Week 3 0 → 1 new word"]
    expect tab.texts(css(".answers > li")) == ["Front Office Ann has agreed", "Spa Still to agree"]
    expect tab.count(css(".proposal button")) == 0
  })
}

test "words that would leave the course are shown, and so is a proposal that changes none" {
  play(() => {
    course = FullWeeks()
    _ = course.propose(course.team.tutor, [(course.coffee, none)])
    _ = course.propose(course.team.tutor, [(course.team.linked(course.spa, "Ваш халат"), 4)])
    tab = course.team.tutor.open_tab("/proposals")
    expect tab.texts(css(".route")) == ["Waiting list → week 4", "Week 2 → waiting list"]
    expect tab.texts(css(".no-change")) == ["No week's new words would change."]
    expect tab.texts(css(".shifts > li")) == ["From week 2 to no week ещё кофе"]
  })
}

test "the link counts for the head who has still to agree, and their agreement makes the moves" {
  play(() => {
    course = FullWeeks()
    FullWeeks { team, desk, spa, restaurant, .. } = course
    _ = course.ask_spa()
    for other in [desk.client, restaurant.client, team.tutor, team.admin] {
      expect link_text(other.open_tab("/")) == "Proposals"
    }

    expect buttons(desk.client) == ["Decline", "Withdraw"]
    expect buttons(spa.client) == ["Agree", "Decline"]
    for other in [restaurant.client, team.tutor, team.admin] { expect buttons(other).is_empty() }

    tab = spa.client.open_tab("/proposals")
    expect link_text(tab) == "Proposals 1"
    tab.click("Agree")
    expect link_text(tab) == "Proposals" and tab.is_visible("Agreed, and the moves are made.")
    expect tab.texts(css(".ending")) == ["Its moves were made, as agreed by Ann, Sema."]
    tab.click("Course")
    expect charted(tab) == [4, 4, 1, 0]
    expect tab.texts(css(".recent-moves p"))[..2]
      == ["Sema moved «Вот халат» from week 1 to week 3.", "Ann moved «Ваш паспорт» to week 1."]
    expect tab.count(css(".recent-moves small"), showing: "as part of a proposal") == 2
  })
}

test "if the words change while a head is reading, the first press is stopped and all are asked again" {
  play(() => {
    course = FullWeeks()
    _ = course.ask_spa()
    (ann, sema) = (course.desk.client.open_tab("/"), course.spa.client.open_tab("/proposals"))
    _ = course.team.placed(course.restaurant, "Паспорт", 4)
    expect becomes_true(15s, () => sema.is_visible("From week 4 to week 1"))
    expect becomes_true(15s, () => link_text(ann) == "Proposals 1")
    sema.click("Agree")
    expect sema.texts(css(".answers .status")) == ["Still to agree", "Still to agree"]
    sema.click("Agree")
    expect sema.texts(css(".answers .status")) == ["Still to agree", "Sema has agreed"]
    expect course.places()[..5] == [1, 1, 2, 2, 0]
  })
}

test "a proposal that has stopped fitting says where, until the limit is raised" {
  play(() => {
    course = FullWeeks()
    _ = course.ask_spa()
    _ = course.team.placed(course.restaurant, "Чай с лимоном, пожалуйста", 3)
    tab = course.spa.client.open_tab("/proposals")
    expect tab.texts(css(".proposal .alert"))
      == ["Week 3 would have 5 new words. The limit is 4. Nobody can agree until it fits again."]
    expect tab.is_disabled("Agree") and link_text(tab) == "Proposals 1"

    course.team.set(Settings { limit: 5, week_count: 4 })
    expect becomes_true(15s, () => tab.is_enabled("Agree"))
    tab.click("Agree")
    expect course.team.counts() == [4, 4, 5, 0]
  })
}

test "declining and withdrawing are confirmed, and the closed proposals follow the open ones" {
  play(() => {
    course = FullWeeks()
    _ = course.ask_spa()
    sema = course.spa.client.open_tab("/proposals")
    sema.click("Decline")
    sema.click("Cancel")
    expect course.listed().open.size == 1
    sema.click("Decline")
    sema.click("Decline it")

    _ = course.ask_spa()
    ann = course.desk.client.open_tab("/proposals")
    ann.click("Withdraw")
    ann.click("Withdraw it")
    _ = course.propose_swap()
    ann.reload()
    expect ann.texts(css(".proposals :is(h2, .ending)"))
      == ["From Olga", "Closed", "Ann withdrew it.", "Sema declined it for Spa."]
  })
}

test "a closed proposal can still be read once its phrase and its department have gone" {
  play(() => {
    course = FullWeeks()
    Hotel { admin, tutor, bo, .. } = course.team
    soap = course.team.linked(bo, "Мыло")
    bo.client.send(Server.proposals.decline(course.propose(tutor, [(soap, 3)])))
    bo.client.send(Server.phrases.delete(Seen.of(seen_by(bo.client, soap))))
    admin.send(Server.departments.remove(Seen.of(admin.send(Server.departments.list())[1])))
    tab = tutor.open_tab("/proposals")
    expect tab.texts(css(".ending")) == ["Bo declined it for a former department."]
    expect tab.texts(css(".proposal .phrases > li")) == ["Мыло Waiting list → week 3"]
  })
}

test "an agreement goes through once and without a complaint, whatever the network does" {
  play(() => {
    course = FullWeeks()
    _ = course.ask_spa()
    tab = course.spa.client.open_tab("/proposals")
    tab.set_network(each(:lost_request(1), :lost_reply(1), :repeat(5s)))
    tab.click("Agree")
    wait(45s)
    expect not tab.has_text(css("body"), "has closed") and course.team.counts() == [4, 4, 1, 0]
  })
}

test "a course that an older build saved keeps its recent moves, and takes a proposal" {
  play_old_course(admin => {
    tab = admin.open_tab("/proposals")
    expect tab.is_visible("No proposal is open.")
    shown = admin.send(Server.course.get())
    expect admin.send(send_call(shown, [
      (shown.phrases[0].id, 2),
      (shown.phrases[1].id, 3),
    ])).is_made
    tab.click("Course")
    expect becomes_true(15s, () => charted(tab)[..3] == [0, 3, 4])
    expect admin.send(Server.moves.recent()).map(it => it.is_proposed) == [true, true, false, false]
  })
}
