import calls { Edit }
import server/scenarios
import ./account { joined }
import ./full_weeks { FullWeeks }
import ./hotel { Head, link_call, seen_by, send_call }
import ./phrases
import ./main { play }
import ./proposal_list { OpenProposal }
import ./rows { Settings, Wording }
import ./people

with scenarios

// Each word with its first weeks before and after, where 0 is no week.
fn changes(shown: OpenProposal) -> List<Text> {
  List.filled_by(shown.words.size, at => {
    shift = shown.outlook.shifts[at]
    "{shown.words[at].spelling} {shift.from else 0} {shift.to else 0}"
  })
}

// ## Sending

test "a proposal is listed with what it would do, and nothing moves" {
  play(() => {
    course = FullWeeks()
    before = course.team.saved()
    expect course.counts() == [4, 4, 0, 0]
    (asked, swap) = (course.ask_spa(), course.propose_swap())
    expect course.team.saved() == before
    expect course.listed().open.map(it => it.id) == [swap, asked]

    shown = course.open(asked)
    expect shown.request.sender == "Ann" and shown.request.reason == "Check-in needs it"
    expect changes(shown) == ["халат 1 3", "паспорт 0 1"]
    expect course.awaited(asked) == ["Spa"]

    expect changes(course.open(swap)) == ["ваш 1 2", "ключ 1 2", "ещё 2 1", "кофе 2 1"]
    expect course.open(swap).outlook.tallies.map(it => it.count_after) == [4, 4]
    expect course.awaited(swap) == ["Front Office", "Restaurant"]
  })
}

test "any head, the tutor or an admin may propose another department's moves, and staff may not" {
  play(() => {
    course = FullWeeks()
    for sender in [course.team.bo.client, course.team.tutor, course.team.admin] {
      expect course.awaited(course.propose(sender, [(course.robe, none)])) == ["Spa"]
    }

    expect course.propose(joined("cy"), [(course.robe, none)]) fails e
      and e.message == "Only a head or the tutor can send a proposal."
  })
}

fn refusal(course: FullWeeks, moves: [(Str, Int?)]) -> Text {
  _ = course.propose(course.team.tutor, moves) catch e { return e.message }
  ""
}

test "each move takes a different linked, untaught phrase to another open week" {
  play(() => {
    course = FullWeeks()
    FullWeeks { robe, coffee, passport, .. } = course
    course.team.teach(1)
    expect refusal(course, [(coffee, 3), (coffee, 4)])
      == "A proposal can move each phrase only once."
    expect refusal(course, [(course.spa.add("Сауна"), 3)])
      == "The tutor has to link this phrase before it can go in a week."

    stays = "Each phrase has to go somewhere other than where it is."
    expect refusal(course, [(coffee, 2)]) == stays and refusal(course, [(passport, none)]) == stays
    taught = "Week 1 has been taught, so it can't be changed."
    expect refusal(course, [(coffee, 3), (robe, 4)]) == taught
      and refusal(course, [(coffee, 1)]) == taught
    for week in [0, 5] {
      expect refusal(course, [(coffee, week)]) == "The course has no week {week}."
    }

    expect course.listed().open.is_empty()
    expect refusal(course, [(coffee, 4), (passport, 2)]) == ""
  })
}

test "a proposal has from one to eight moves, and a reason of up to 300 characters" {
  play(() => {
    course = FullWeeks()
    ids = List.filled_by(9, at => course.team.linked(course.spa, "Вот ".repeat(at + 1)))
    moves = ids.map(id => (id[..], some(4)))
    expect refusal(course, moves) == "A proposal has from 1 to 8 moves."
    expect refusal(course, []) == "A proposal has from 1 to 8 moves."
    expect refusal(course, moves[..8]) == ""

    var call = send_call(course.team.saved(), moves[..1], "я".repeat(300))
    _ = course.team.tutor.send(call)
    call.body = call.body.replace("яяя\"", "яяяя\"")
    expect course.team.tutor.send(call) fails e and e.kind is :invalid
  })
}

test "a proposal that takes any week over the limit can't be sent, though that move alone can be made" {
  play(() => {
    course = FullWeeks()
    expect course.propose(course.desk.client, [(course.room_key, 3)]) fails e
      and e.message == "Week 2 would have 5 new words, and the limit is 4."
    course.desk.move(course.room_key, 3)
    expect course.counts() == [2, 5, 1, 0]

    // Week 2 may stay as far over as it is.
    expect refusal(course, [(course.passport, 4)]) == ""
    expect refusal(course, [(course.passport, 2)])
      == "Week 2 would have 6 new words, and the limit is 4."
  })
}

test "sending is refused from a screen with other changes of words, but not with other counts" {
  play(() => {
    course = FullWeeks()
    call = send_call(course.team.saved(), [(course.passport, 1), (course.robe, 4)])
    _ = course.team.placed(course.restaurant, "Чай", 4)
    _ = course.desk.client.send(call)

    _ = course.team.placed(course.spa, "Ваш халат", 3)
    expect course.desk.client.send(call) fails e and e.code == "changed_elsewhere"
  })
}

test "sending is refused if a phrase has moved since the screen showed it, even a free one" {
  play(() => {
    course = FullWeeks()
    free = course.team.placed(course.spa, "Ваш халат", 2)
    call = send_call(course.team.saved(), [(free, 4)])
    course.spa.move(free, 3)
    expect course.team.tutor.send(call) fails e and e.code == "changed_elsewhere"
  })
}

// ## Closing

fn reword(head: Head, id: Str, russian: Str) {
  change =
    Edit.of(seen_by(head.client, id).wording, Wording { russian, meaning: "Another meaning" })
  _ = head.client.send(Server.phrases.reword(id, change))
}

type Event = decline | withdraw | delete | move | change_words | add_a_mark | teach | shorten

table ending_after(event: Event) -> Str {
  :decline      => "Sema declined it for Spa."
  :withdraw     => "Ann withdrew it."
  :delete       => "It closed when «Ваш паспорт» was deleted."
  :move         => "It closed when «Вот халат» was moved."
  :change_words => "It closed when the Russian of «Ваш паспорт» was changed."
  :add_a_mark   => "It closed when the Russian of «Вот халат» was changed."
  :teach        => "It closed when week 1 was taught."
  :shorten      => "It closed when week 3 was removed from the course."
}

test "a proposal blocks nothing, closes when it's overtaken or turned down, and never reopens" {
  play(() => {
    course = FullWeeks()
    FullWeeks { team, desk, spa, robe, passport, .. } = course
    (id, event) = (course.ask_spa(), each(Event.all))
    match event {
      :decline => spa.client.send(Server.proposals.decline(id))
      :withdraw => desk.client.send(Server.proposals.withdraw(id))
      :delete => desk.client.send(Server.phrases.delete(Seen.of(seen_by(desk.client, passport))))
      :move => spa.move(robe, 4)
      :change_words => reword(desk, passport, "Ваша виза")
      :add_a_mark => reword(spa, robe, "Вот халат!")
      :teach => team.teach(1)
      :shorten => team.set(Settings { limit: 4, week_count: 2 })
    }

    expect course.ending(id) == ending_after(event) and course.listed().open.is_empty()
    expect seen_by(team.admin, robe).week == if event is :move { 4 } else { 1 }
    expect team.saved().phrases.all(it => it.id != passport or it.week is none)

    team.set(Settings { limit: 4, week_count: 4 })
    if event is :move { spa.move(robe, 1) }
    if event is :add_a_mark { reword(spa, robe, "Вот халат") }
    expect spa.client.send(Server.proposals.decline(id)) fails e
      and e.message == "That proposal has closed."
    expect desk.client.send(Server.proposals.withdraw(id)) fails e
      and e.message == "That proposal has closed."
    expect course.ending(id) == ending_after(event) and course.listed().open.is_empty()
  })
}

test "a proposal closes when the week that it names is taught, whether that's to or from" {
  play(() => {
    course = FullWeeks()
    (tutor, free) = (course.team.tutor, course.team.linked(course.spa, "Ваш халат"))
    (leaving, entering) =
      (course.propose(tutor, [(course.coffee, 3)]), course.propose(tutor, [(free, 2)]))
    course.team.teach(1)
    expect course.listed().open.size == 2
    course.team.teach(2)
    for id in [leaving, entering] {
      expect course.ending(id) == "It closed when week 2 was taught."
    }
  })
}

test "a proposal stays open through new links, a new meaning, a move to nowhere and a shorter course" {
  play(() => {
    course = FullWeeks()
    FullWeeks { team, spa, robe, .. } = course
    id = course.ask_spa()
    expect team.tutor.send(link_call(seen_by(team.tutor, robe), skips_first: true)) is :saved
    reword(spa, robe, "Вот халат")
    spa.move(robe, 1)
    team.set(Settings { limit: 1, week_count: 3 })
    expect course.ending(id) is none
  })
}

test "only its sender withdraws a proposal, and only its departments' heads decline it" {
  play(() => {
    course = FullWeeks()
    FullWeeks { team, desk, spa, restaurant, .. } = course
    (id, staff) = (course.ask_spa(), joined("cy"))
    for other in [restaurant.client, team.tutor, team.admin, staff] {
      expect other.send(Server.proposals.decline(id)) fails e and e.kind is :forbidden
    }

    for other in [spa.client, team.tutor, team.admin, staff] {
      expect other.send(Server.proposals.withdraw(id)) fails e and e.kind is :forbidden
    }

    // Sending it was the Front Office's agreement.
    desk.client.send(Server.proposals.decline(id))
    expect course.ending(id) == "Ann declined it for Front Office."

    again = course.ask_spa()
    team.admin.send(Server.people.set_department(desk.user_id, none))
    desk.client.send(Server.proposals.withdraw(again))
    expect course.listed().closed.map(it => it.id) == [again, id]
  })
}
