import tasks
import server/scenarios
import ./account { joined }
import ./hotel { Hotel, link_call, mark_call, move_call, seen_by }
import ./main { play }
import ./phrases
import ./rows { Wording }

with scenarios

test "only the tutor sets the limit, and marks a week as taught" {
  play(() => {
    team = Hotel()
    change = Edit.of(Settings {}, Settings { limit: 50 })
    for other in [team.ann.client, joined("cy")] {
      expect other.send(Server.teaching.change_settings(change)) fails e
        and e.message == "Only the tutor can change the course's settings."
      expect other.send(mark_call(team.saved(), 1)) fails e
        and e.message == "Only the tutor can mark a week as taught."
    }
  })
}

test "weeks are marked in order, and once" {
  play(() => {
    team = Hotel()
    team.set(Settings { week_count: 2 })
    expect team.teach(2) fails e and e.message == "Weeks are taught in order, so mark week 1 first."
    team.teach(1)
    expect team.teach(1) fails e and e.message == "Week 1 has already been marked as taught."
    team.teach(2)
    expect team.teach(3) fails e and e.message == "The course has no week 3."
  })
}

test "nothing enters, leaves or changes in a taught week" {
  play(() => {
    team = Hotel()
    (ann, id) = (team.ann.client, team.placed(team.ann, "Ваш ключ", 1))
    team.teach(1)
    phrase = seen_by(ann, id)
    change = Edit.of(phrase.wording, Wording { ..phrase.wording, note: "At the desk" })

    refusal = "That phrase's week has been taught, so it can't be changed."
    for to in [some(2), none] {
      expect team.ann.move(id, to) fails e and e.message == refusal
    }

    expect ann.send(Server.phrases.reword(id, change)) fails e and e.message == refusal
    expect ann.send(Server.phrases.delete(Seen.of(phrase))) fails e and e.message == refusal
    expect team.tutor.send(link_call(phrase)) fails e and e.message == refusal
    expect team.placed(team.bo, "Ключ", 1) fails e
      and e.message == "Week 1 has been taught, so it can't be changed."
  })
}

test "a week can't be marked while it's over the limit, and then keeps the limit that it had" {
  play(() => {
    team = Hotel()
    _ = team.placed(team.ann, "Вот ваш ключ", 1)
    team.set(Settings { limit: 2 })
    expect team.teach(1) fails e and e.message == "Week 1 has 3 new words, and the limit is 2."
    team.set(Settings { limit: 3 })
    team.teach(1)
    team.set(Settings { limit: 1 })
    expect team.saved().lessons.map(lesson => lesson.limit) == [3]
  })
}

test "the course can't be cut short of a week that's taught or has a phrase" {
  play(() => {
    team = Hotel()
    for week in [1, 2] { team.teach(week) }
    expect team.set(Settings { week_count: 1 }) fails e
      and e.message.starts_with("Week 2 is in use")
    _ = team.placed(team.ann, "Ваш ключ", 5)
    expect team.set(Settings { week_count: 4 }) fails e
      and e.message.starts_with("Week 5 is in use")
    team.set(Settings { week_count: 5 })
  })
}

test "if a head adds to a week just as the tutor marks it, one of them is refused" {
  play(() => {
    team = Hotel()
    id = team.linked(team.ann, "Ваш ключ")
    shown = team.saved()
    racers = [(team.tutor, mark_call(shown, 1)), (team.ann.client, move_call(shown, id, 1))]
    replies = simulate(only: [], () => tasks.map_index(2, i => racers[i].0.post_call(racers[i].1)))
    expect replies.count(reply => reply.status() == 200) == 1
    expect team.saved().lessons.is_empty() == (seen_by(team.admin, id).week == 1)
  })
}

test "the tutor can't mark a week from a screen that lacks one of its phrases" {
  play(() => {
    team = Hotel()
    stale = mark_call(team.saved(), 1)
    _ = team.placed(team.ann, "Ваш ключ", 1)
    expect team.tutor.send(stale) fails e and e.message.starts_with("Week 1 has just changed.")
  })
}
