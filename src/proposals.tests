import server/scenarios
import ./account { joined }
import ./full_weeks { FullWeeks }
import ./hotel { send_call }
import ./main { play }
import ./proposal_list { OpenProposal }

with scenarios

// Each word with its first weeks before and after, where 0 is no week.
fn changes(shown: OpenProposal) -> List<Text> {
  List.filled_by(shown.words.size, at => {
    shift = shown.outlook.shifts[at]
    "{shown.words[at].spelling} {shift.from else 0} {shift.to else 0}"
  })
}

// ## Sending

test "a proposal is listed with what it would do, and nothing moves" {
  play(() => {
    course = FullWeeks()
    before = course.team.saved()
    expect course.counts() == [4, 4, 0, 0]
    (asked, swap) = (course.ask_spa(), course.propose_swap())
    expect course.team.saved() == before
    expect course.listed().open.map(it => it.id) == [swap, asked]

    shown = course.open(asked)
    expect shown.request.sender == "Ann" and shown.request.reason == "Check-in needs it"
    expect changes(shown) == ["халат 1 3", "паспорт 0 1"]
    expect course.awaited(asked) == ["Spa"]

    expect changes(course.open(swap)) == ["ваш 1 2", "ключ 1 2", "ещё 2 1", "кофе 2 1"]
    expect course.open(swap).outlook.tallies.map(it => it.count_after) == [4, 4]
    expect course.awaited(swap) == ["Front Office", "Restaurant"]
  })
}

test "any head, the tutor or an admin may propose another department's moves, and staff may not" {
  play(() => {
    course = FullWeeks()
    for sender in [course.team.bo.client, course.team.tutor, course.team.admin] {
      expect course.awaited(course.propose(sender, [(course.robe, none)])) == ["Spa"]
    }

    expect course.propose(joined("cy"), [(course.robe, none)]) fails e
      and e.message == "Only a head or the tutor can send a proposal."
  })
}

fn refusal(course: FullWeeks, moves: [(Str, Int?)]) -> Text {
  _ = course.propose(course.team.tutor, moves) catch e { return e.message }
  ""
}

test "each move takes a different linked, untaught phrase to another open week" {
  play(() => {
    course = FullWeeks()
    FullWeeks { robe, coffee, passport, .. } = course
    course.team.teach(1)
    expect refusal(course, [(coffee, 3), (coffee, 4)])
      == "A proposal can move each phrase only once."
    expect refusal(course, [(course.spa.add("Сауна"), 3)])
      == "The tutor has to link this phrase before it can go in a week."

    stays = "Each phrase has to go somewhere other than where it is."
    expect refusal(course, [(coffee, 2)]) == stays and refusal(course, [(passport, none)]) == stays
    taught = "Week 1 has been taught, so it can't be changed."
    expect refusal(course, [(coffee, 3), (robe, 4)]) == taught
      and refusal(course, [(coffee, 1)]) == taught
    for week in [0, 5] {
      expect refusal(course, [(coffee, week)]) == "The course has no week {week}."
    }

    expect course.listed().open.is_empty()
    expect refusal(course, [(coffee, 4), (passport, 2)]) == ""
  })
}

test "a proposal has from one to eight moves, and a reason of up to 300 characters" {
  play(() => {
    course = FullWeeks()
    ids = List.filled_by(9, at => course.team.linked(course.spa, "Вот ".repeat(at + 1)))
    moves = ids.map(id => (id[..], some(4)))
    expect refusal(course, moves) == "A proposal has from 1 to 8 moves."
    expect refusal(course, []) == "A proposal has from 1 to 8 moves."
    expect refusal(course, moves[..8]) == ""

    var call = send_call(course.team.saved(), moves[..1], "я".repeat(300))
    _ = course.team.tutor.send(call)
    call.body = call.body.replace("яяя\"", "яяяя\"")
    expect course.team.tutor.send(call) fails e and e.kind is :invalid
  })
}

test "a proposal that takes any week over the limit can't be sent, though that move alone can be made" {
  play(() => {
    course = FullWeeks()
    expect course.propose(course.desk.client, [(course.room_key, 3)]) fails e
      and e.message == "Week 2 would have 5 new words, and the limit is 4."
    course.desk.move(course.room_key, 3)
    expect course.counts() == [2, 5, 1, 0]

    // Week 2 may stay as far over as it is.
    expect refusal(course, [(course.passport, 4)]) == ""
    expect refusal(course, [(course.passport, 2)])
      == "Week 2 would have 6 new words, and the limit is 4."
  })
}

test "sending is refused from a screen with other changes of words, but not with other counts" {
  play(() => {
    course = FullWeeks()
    call = send_call(course.team.saved(), [(course.passport, 1), (course.robe, 4)])
    _ = course.team.placed(course.restaurant, "Чай", 4)
    _ = course.desk.client.send(call)

    _ = course.team.placed(course.spa, "Ваш халат", 3)
    expect course.desk.client.send(call) fails e and e.code == "changed_elsewhere"
  })
}

test "sending is refused if a phrase has moved since the screen showed it, even a free one" {
  play(() => {
    course = FullWeeks()
    free = course.team.placed(course.spa, "Ваш халат", 2)
    call = send_call(course.team.saved(), [(free, 4)])
    course.spa.move(free, 3)
    expect course.team.tutor.send(call) fails e and e.code == "changed_elsewhere"
  })
}
