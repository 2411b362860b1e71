import server/scenarios
import ./full_weeks { FullWeeks }
import ./hotel { Head, agree_call, seen_by, send_call }
import ./phrases
import ./main { play }
import ./proposal_list { OpenProposal }
import ./rows { Settings }
import ./moves
import ./people { invited, invited_member }

with scenarios

// Each word with its first weeks before and after, where 0 is no week.
fn changes(shown: OpenProposal) -> List<Text> {
  List.filled_by(shown.words.size, at => {
    shift = shown.outlook.shifts[at]
    "{shown.words[at].spelling} {shift.from else 0} {shift.to else 0}"
  })
}

// ## Sending

test "a proposal is listed with what it would do, and nothing moves" {
  play(() => {
    course = FullWeeks()
    before = course.team.saved()
    expect course.team.counts() == [4, 4, 0, 0]
    (asked, swap) = (course.ask_spa(), course.propose_swap())
    expect course.team.saved() == before
    expect course.listed().open.map(it => it.id) == [swap, asked]

    shown = course.open(asked)
    expect shown.request.sender == "Ann" and shown.request.reason == "Check-in needs it"
    expect changes(shown) == ["халат 1 3", "паспорт 0 1"]
    expect course.awaited(asked) == ["Spa"]

    expect changes(course.open(swap)) == ["ваш 1 2", "ключ 1 2", "ещё 2 1", "кофе 2 1"]
    expect course.open(swap).outlook.tallies.map(it => it.count_after) == [4, 4]
    expect course.awaited(swap) == ["Front Office", "Restaurant"]
  })
}

test "any head, the tutor or an admin may propose another department's moves, and staff may not" {
  play(() => {
    course = FullWeeks()
    for sender in [course.team.bo.client, course.team.tutor, course.team.admin] {
      expect course.awaited(course.propose(sender, [(course.robe, none)])) == ["Spa"]
    }

    expect course.propose(invited_member("cy"), [(course.robe, none)]) fails e
      and e.message == "Only a head or the tutor can send a proposal."
  })
}

fn refusal(course: FullWeeks, moves: [(Str, Int?)]) -> Text {
  _ = course.propose(course.team.tutor, moves) catch e { return e.message }
  ""
}

test "each move takes a different linked, untaught phrase to another open week" {
  play(() => {
    course = FullWeeks()
    FullWeeks { robe, coffee, passport, .. } = course
    course.team.teach(1)
    expect refusal(course, [(coffee, 3), (coffee, 4)])
      == "A proposal can move each phrase only once."
    expect refusal(course, [(course.spa.add("Сауна"), 3)])
      == "The tutor has to link this phrase before it can go in a week."

    stays = "Each phrase has to go somewhere other than where it is."
    expect refusal(course, [(coffee, 2)]) == stays and refusal(course, [(passport, none)]) == stays
    taught = "Week 1 has been taught, so it can't be changed."
    expect refusal(course, [(coffee, 3), (robe, 4)]) == taught
      and refusal(course, [(coffee, 1)]) == taught
    for week in [0, 5] {
      expect refusal(course, [(coffee, week)]) == "The course has no week {week}."
    }

    expect course.listed().open.is_empty()
    expect refusal(course, [(coffee, 4), (passport, 2)]) == ""
  })
}

test "a proposal has from one to eight moves, and a reason of up to 300 characters" {
  play(() => {
    course = FullWeeks()
    ids = List.filled_by(9, at => course.team.linked(course.spa, "Вот ".repeat(at + 1)))
    moves = ids.map(id => (id[..], some(4)))
    expect refusal(course, moves) == "A proposal has from 1 to 8 moves."
    expect refusal(course, []) == "A proposal has from 1 to 8 moves."
    expect refusal(course, moves[..8]) == ""

    var call = send_call(course.team.saved(), moves[..1], "я".repeat(300))
    _ = course.team.tutor.send(call)
    call.body = call.body.replace("яяя\"", "яяяя\"")
    expect course.team.tutor.send(call) fails e and e.kind is :invalid
  })
}

test "a proposal that takes any week over the limit can't be sent, though that move alone can be made" {
  play(() => {
    course = FullWeeks()
    expect course.propose(course.desk.client, [(course.room_key, 3)]) fails e
      and e.message == "Week 2 would have 5 new words, and the limit is 4."
    course.desk.move(course.room_key, 3)
    expect course.team.counts() == [2, 5, 1, 0]

    // Week 2 may stay as far over as it is.
    expect refusal(course, [(course.passport, 4)]) == ""
    expect refusal(course, [(course.passport, 2)])
      == "Week 2 would have 6 new words, and the limit is 4."
  })
}

test "sending is refused from a screen with other changes of words, but not with other counts" {
  play(() => {
    course = FullWeeks()
    call = send_call(course.team.saved(), [(course.passport, 1), (course.robe, 4)])
    _ = course.team.placed(course.restaurant, "Чай", 4)
    _ = course.desk.client.send(call)

    _ = course.team.placed(course.spa, "Ваш халат", 3)
    expect course.desk.client.send(call) fails e and e.code == "changed_elsewhere"
  })
}

test "sending is refused if a phrase has moved since the screen showed it, even a free one" {
  play(() => {
    course = FullWeeks()
    free = course.team.placed(course.spa, "Ваш халат", 2)
    call = send_call(course.team.saved(), [(free, 4)])
    course.spa.move(free, 3)
    expect course.team.tutor.send(call) fails e and e.code == "changed_elsewhere"
  })
}

// ## Agreeing

// The latest moves, as in "Ann: Ваш паспорт".
fn movers(course: FullWeeks) -> List<Text> {
  course.team.admin.send(Server.moves.recent()).map(it => "{it.mover}: {it.russian}")
}

test "a proposal of only the sender's phrases is made on sending" {
  play(() => {
    course = FullWeeks()
    id = course.propose(course.desk.client, [(course.passport, 1), (course.room_key, 3)])
    expect course.team.counts() == [4, 4, 1, 0] and course.places() == [1, 3, 2, 2, 1]
    expect course.ending(id) == "Its moves were made, as agreed by Ann."
  })
}

test "only a head of the department can agree, and the last agreement makes all the moves" {
  play(() => {
    course = FullWeeks()
    FullWeeks { team, desk, spa, restaurant, .. } = course
    id = course.ask_spa()
    call = agree_call(course.open(id))
    for other in [team.tutor, team.admin, invited_member("cy"), restaurant.client] {
      expect other.send(call) fails e and e.kind is :forbidden
    }

    expect desk.client.send(call) fails e and e.message == "Your department has already agreed."
    expect course.places() == [1, 1, 2, 2, 0]
    expect course.agree(spa, id)
    expect course.team.counts() == [4, 4, 1, 0] and course.places() == [3, 1, 2, 2, 1]
    expect movers(course)[..2] == ["Sema: Вот халат", "Ann: Ваш паспорт"]
    expect course.ending(id) == "Its moves were made, as agreed by Ann, Sema."
    expect spa.client.send(call) fails e and e.message == "That proposal has closed."
  })
}

test "an agreement outlasts a move that leaves the same words changing" {
  play(() => {
    course = FullWeeks()
    id = course.propose_swap()
    expect not course.agree(course.desk, id) and course.places() == [1, 1, 2, 2, 0]
    course.desk.move(course.passport, 3)
    expect course.awaited(id) == ["Restaurant"]
    expect course.agree(course.restaurant, id) and course.team.counts() == [4, 4, 1, 0]
  })
}

test "a department is asked again once other words would change, and an old screen is refused" {
  play(() => {
    course = FullWeeks()
    id = course.propose_swap()
    expect not course.agree(course.desk, id)
    stale = agree_call(course.open(id))
    course.team.link(course.room_key, [("ключ", "")])
    expect course.awaited(id) == ["Front Office", "Restaurant"]
    expect course.restaurant.client.send(stale) fails e and e.code == "changed_elsewhere"
    expect not course.agree(course.restaurant, id) and course.places() == [1, 1, 2, 2, 0]
    expect course.agree(course.desk, id) and course.team.counts() == [4, 3, 0, 0]
  })
}

test "an agreement counts again if the words go back to those that it was given for" {
  play(() => {
    course = FullWeeks()
    id = course.propose_swap()
    expect not course.agree(course.desk, id)
    course.team.link(course.room_key, [("ключ", "")])
    expect not course.agree(course.restaurant, id)
    course.team.link(course.room_key)
    expect course.awaited(id) == ["Restaurant"] and course.places() == [1, 1, 2, 2, 0]
    expect course.agree(course.restaurant, id)
  })
}

fn deputy(course: FullWeeks, name: Str, department_id: Str) -> Head {
  (client, user_id) = invited(name)
  course.team.admin.send(Server.people.set_department(user_id, department_id))
  Head { client, user_id, department_id }
}

test "an agreement ends when its head stops heading the department, even if they come back" {
  play(() => {
    course = FullWeeks()
    FullWeeks { team, desk, restaurant, .. } = course
    id = course.propose_swap()
    expect not course.agree(desk, id)
    successor = deputy(course, "Deniz", desk.department_id)
    team.admin.send(Server.people.set_department(desk.user_id, desk.department_id))
    expect course.agree(successor, id) fails e
      and e.message == "Your department has already agreed."

    team.admin.send(match each(0..3) {
      0 => Server.people.set_department(desk.user_id, none)
      1 => Server.people.set_department(desk.user_id, restaurant.department_id)
      else => Server.people.set_disabled(desk.user_id, true)
    })

    expect course.awaited(id) == ["Front Office", "Restaurant"]
    expect not course.agree(restaurant, id)
    if each(true, false) {
      team.admin.send(Server.people.set_disabled(desk.user_id, false))
      team.admin.send(Server.people.set_department(desk.user_id, desk.department_id))
    }

    expect course.awaited(id) == ["Front Office"] and course.places() == [1, 1, 2, 2, 0]
    expect course.agree(successor, id) and course.places() == [1, 2, 2, 1, 0]
    expect movers(course)[..2] == ["Remzi: Ещё кофе", "Deniz: Вот ваш ключ"]
  })
}

test "a proposal reserves no room, and nobody can agree while it doesn't fit" {
  play(() => {
    course = FullWeeks()
    id = course.ask_spa()
    _ = course.team.placed(course.restaurant, "Чай с лимоном, пожалуйста", 3)
    expect course.agree(course.spa, id) fails e
      and e.message == "Week 3 would have 5 new words, and the limit is 4."
    expect course.awaited(id) == ["Spa"]
    course.team.set(Settings { limit: 5, week_count: 4 })
    expect course.agree(course.spa, id) and course.team.counts() == [4, 4, 5, 0]
  })
}

test "making a proposal closes the others that would move one of its phrases" {
  play(() => {
    course = FullWeeks()
    (rival, other) = (course.propose(course.team.tutor, [(course.robe, 3)]), course.propose_swap())
    expect course.agree(course.spa, course.ask_spa())
    expect course.ending(rival) == "It closed when «Вот халат» was moved."
    expect course.ending(other) is none
  })
}

test "the recent moves have all eight of a proposal, for as long as they have any" {
  play(() => {
    course = FullWeeks()
    ids = List.filled_by(8, at => course.team.linked(course.spa, "Вот ".repeat(at + 1)))
    _ = course.propose(course.spa.client, ids.map(id => (id[..], some(4))))
    for turn in 0..6 {
      expect movers(course).size == 8 + turn
      course.desk.move(course.passport, 3 + turn % 2)
    }

    expect movers(course) == List.filled(6, Text("Ann: Ваш паспорт"))
  })
}

test "a proposal's move names the later weeks that its own words fell to" {
  play(() => {
    course = FullWeeks()
    FullWeeks { room_key, coffee, passport, .. } = course
    id = course.propose(course.desk.client, [(room_key, 4), (coffee, 1), (passport, 3)])
    expect course.agree(course.restaurant, id)
    expect course.team.admin.send(Server.moves.recent())[..3].map(it => it.handed_to)
      == [[], [], [2]]
  })
}

// ## Closing

type Event = decline | withdraw | delete | move | change_words | add_a_mark | teach | shorten

table ending_after(event: Event) -> Str {
  :decline      => "Sema declined it for Spa."
  :withdraw     => "Ann withdrew it."
  :delete       => "It closed when «Ваш паспорт» was deleted."
  :move         => "It closed when «Вот халат» was moved."
  :change_words => "It closed when the Russian of «Ваш паспорт» was changed."
  :add_a_mark   => "It closed when the Russian of «Вот халат» was changed."
  :teach        => "It closed when week 1 was taught."
  :shorten      => "It closed when week 3 was removed from the course."
}

test "a proposal blocks nothing, closes when it's overtaken or turned down, and never reopens" {
  play(() => {
    course = FullWeeks()
    FullWeeks { team, desk, spa, robe, passport, .. } = course
    (id, event) = (course.ask_spa(), each(Event.all))
    match event {
      :decline => spa.client.send(Server.proposals.decline(id))
      :withdraw => desk.client.send(Server.proposals.withdraw(id))
      :delete => desk.client.send(Server.phrases.delete(Seen.of(seen_by(desk.client, passport))))
      :move => spa.move(robe, 4)
      :change_words => desk.reword(passport, it => { it.russian = "Ваша виза" })
      :add_a_mark => spa.reword(robe, it => { it.russian = "Вот халат!" })
      :teach => team.teach(1)
      :shorten => team.set(Settings { limit: 4, week_count: 2 })
    }

    expect course.ending(id) == ending_after(event) and course.listed().open.is_empty()
    expect seen_by(team.admin, robe).week == if event is :move { 4 } else { 1 }
    expect team.saved().phrases.all(it => it.id != passport or it.week is none)

    team.set(Settings { limit: 4, week_count: 4 })
    if event is :move { spa.move(robe, 1) }
    if event is :add_a_mark {
      spa.reword(robe, it => { it.russian = "Вот халат" })
    }

    expect spa.client.send(Server.proposals.decline(id)) fails e
      and e.message == "That proposal has closed."
    expect desk.client.send(Server.proposals.withdraw(id)) fails e
      and e.message == "That proposal has closed."
    expect course.ending(id) == ending_after(event) and course.listed().open.is_empty()
  })
}

test "a proposal closes when the week that it names is taught, whether that's to or from" {
  play(() => {
    course = FullWeeks()
    (tutor, free) = (course.team.tutor, course.team.linked(course.spa, "Ваш халат"))
    (leaving, entering) =
      (course.propose(tutor, [(course.coffee, 3)]), course.propose(tutor, [(free, 2)]))
    course.team.teach(1)
    expect course.listed().open.size == 2
    course.team.teach(2)
    for id in [leaving, entering] {
      expect course.ending(id) == "It closed when week 2 was taught."
    }
  })
}

test "a proposal stays open through new links, a new meaning, a move to nowhere and a shorter course" {
  play(() => {
    course = FullWeeks()
    FullWeeks { team, spa, robe, .. } = course
    id = course.ask_spa()
    team.link(robe, [("вот", "")])
    spa.reword(robe, it => { it.meaning = "Another meaning" })
    spa.move(robe, 1)
    team.set(Settings { limit: 1, week_count: 3 })
    expect course.ending(id) is none
  })
}

test "only its sender withdraws a proposal, and only its departments' heads decline it" {
  play(() => {
    course = FullWeeks()
    FullWeeks { team, desk, spa, restaurant, .. } = course
    (id, staff) = (course.ask_spa(), invited_member("cy"))
    for other in [restaurant.client, team.tutor, team.admin, staff] {
      expect other.send(Server.proposals.decline(id)) fails e and e.kind is :forbidden
    }

    for other in [spa.client, team.tutor, team.admin, staff] {
      expect other.send(Server.proposals.withdraw(id)) fails e and e.kind is :forbidden
    }

    // Sending it was the Front Office's agreement.
    desk.client.send(Server.proposals.decline(id))
    expect course.ending(id) == "Ann declined it for Front Office."

    again = course.ask_spa()
    team.admin.send(Server.people.set_department(desk.user_id, none))
    desk.client.send(Server.proposals.withdraw(again))
    expect course.listed().closed.map(it => it.id) == [again, id]
  })
}
