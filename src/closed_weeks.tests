// Which reason is given when a week can't be used, and which comes first if there are several.
import test_tabs { css }
import server/scenarios
import ./hotel { Hotel, send_call }
import ./main { play }
import ./people { invited_member }

with scenarios

const unlinked = "The tutor has to link this phrase before it can go in a week."
const week_1_taught = "Week 1 has been taught, so it can't be changed."

// A course of eight weeks, whose first has «Вот ключ» and is taught.
fn after_first_lesson() -> Hotel {
  team = Hotel()
  _ = team.placed(team.ann, "Вот ключ", 1)
  team.teach(1)
  team
}

test "an unlinked phrase's move is refused for its week, and a proposal of it for its links" {
  play(() => {
    team = after_first_lesson()
    id = team.ann.add("Ваш паспорт")
    expect team.ann.move(id, 1) fails e and e.kind is :forbidden and e.message == week_1_taught
    expect team.ann.move(id, 9) fails e
      and e.kind is :invalid
      and e.message == "The course has no week 9."
    for week in [1, 9] {
      expect team.ann.client.send(send_call(team.saved(), [(id, week)])) fails e
        and e.kind is :invalid
        and e.message == unlinked
    }
  })
}

test "a move to a taught week is forbidden, a proposal of it is invalid, and week 0 isn't taught" {
  play(() => {
    team = after_first_lesson()
    (ann, id) = (team.ann.client, team.linked(team.ann, "Ваш ключ"))
    expect team.ann.move(id, 1) fails e and e.kind is :forbidden and e.message == week_1_taught
    expect ann.send(send_call(team.saved(), [(id, 1)])) fails e
      and e.kind is :invalid
      and e.message == week_1_taught

    no_week = "The course has no week 0."
    expect team.ann.move(id, 0) fails e and e.kind is :invalid and e.message == no_week
    expect ann.send(send_call(team.saved(), [(id, 0)])) fails e
      and e.kind is :invalid
      and e.message == no_week
    expect team.teach(0) fails e and e.kind is :invalid and e.message == no_week
  })
}

test "a screen says that the course has no such week, unless it first turns the viewer away"
    with test_tabs {
  play(() => {
    (head, staff) = (after_first_lesson().ann.client, invited_member("cy"))
    screens = [
      (head, "/weeks/0", "The course has no week 0."),
      (head, "/weeks/9/room", "The course has no week 9."),
      (head, "/weeks/0/room?for_phrase=gone", "The course has no week 0."),
      (head, "/weeks/1/room?for_phrase=gone", week_1_taught),
      (staff, "/weeks/9/room", "Only a head or the tutor can send a proposal."),
    ]

    for (viewer, address, heading) in screens {
      expect viewer.open_tab(address).texts(css("h1")) == [heading]
    }
  })
}
