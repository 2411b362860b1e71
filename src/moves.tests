import calls { Edit }
import tasks
import server/scenarios
import ./account { joined }
import ./hotel { Hotel, move_call, seen_by }
import ./main { play }
import ./phrases
import ./rows { Wording }

with scenarios

const nine_words = "один два три четыре пять шесть семь восемь девять"

test "only its own department's heads move a phrase" {
  play(() => {
    team = Hotel()
    id = team.placed(team.ann, "Ваш ключ", 1)
    for other in [team.bo.client, team.tutor, team.admin, joined("cy")] {
      for to in [some(2), none] {
        expect other.send(move_call(team.saved(), id, to)) fails e
          and e.message == "Only a department's heads can change its phrases."
      }
    }

    team.ann.move(id, 2)
    expect seen_by(team.admin, id).week == 2
  })
}

test "a phrase needs its links, and a week that exists" {
  play(() => {
    team = Hotel()
    expect team.ann.move(team.ann.add("Ваш счёт"), 1) fails e
      and e.message == "The tutor has to link this phrase before it can go in a week."
    id = team.linked(team.ann, "Ваш ключ")
    for week in [0, 9] {
      expect team.ann.move(id, week) fails e and e.message == "The course has no week {week}."
    }

    team.ann.move(id, 8)
  })
}

test "a week takes ten new words and no more, not counting those that staff have met" {
  play(() => {
    team = Hotel()
    _ = team.placed(team.ann, "Ваш ключ", 1)
    _ = team.placed(team.ann, nine_words, 2)
    _ = team.placed(team.bo, "Ваш номер: один, два", 2)
    _ = team.placed(team.bo, "Ваш ключ: номер три", 2)
    expect team.placed(team.bo, "Ваш счёт", 2) fails e
      and e.message == "Week 2 would have 11 new words, and the limit is 10."
  })
}

test "a postponement may overfill a later week, but only once the head has been shown that" {
  play(() => {
    team = Hotel()
    id = team.placed(team.ann, "Ваш ключ", 1)
    _ = team.placed(team.bo, "Ваш ключ", 3)
    stale = move_call(team.saved(), id, none)
    _ = team.placed(team.bo, nine_words, 3)
    expect team.ann.client.send(stale) fails e
      and e.message.starts_with("The course has just changed.")
    expect seen_by(team.admin, id).week == 1

    team.ann.move(id, none)
    _ = team.placed(team.bo, "Один ключ", 3)
    expect team.placed(team.bo, "Один номер", 3) fails e
      and e.message == "Week 3 would have 12 new words, and the limit is 10."
  })
}

test "a move is refused if someone has since come to lean on the phrase, but not for other changes" {
  play(() => {
    team = Hotel()
    (key, bill) = (team.placed(team.ann, "Ключ", 1), team.placed(team.ann, "Счёт", 1))
    shown = team.saved()
    _ = team.placed(team.bo, "Ваш ключ", 2)
    expect team.ann.client.send(move_call(shown, key, 5)) fails e and e.code == "changed_elsewhere"
    team.ann.client.send(move_call(shown, bill, 5))
  })
}

test "a phrase can't slip out of its week by being deleted or reworded" {
  play(() => {
    team = Hotel()
    ann = team.ann.client
    phrase = seen_by(ann, team.placed(team.ann, "Ваш ключ", 2))
    expect ann.send(Server.phrases.delete(Seen.of(phrase))) fails e
      and e.message == "Move this phrase out of week 2 before you delete it."
    change = Edit.of(phrase.wording, Wording { russian: "Ваш счёт", meaning: "Your bill" })
    expect ann.send(Server.phrases.reword(phrase.id, change)) fails e
      and e.message == "Move this phrase out of week 2 before you change its words."
  })
}

test "of two heads who race for a week's last word, exactly one gets it" {
  play(() => {
    team = Hotel()
    _ = team.placed(team.ann, nine_words, 1)
    heads = [team.ann, team.bo]
    ids = [team.linked(team.ann, "Ключ"), team.linked(team.bo, "Мыло")]
    shown = team.saved()
    replies = simulate(
      only: [],
      () => tasks.map_index(2, i => heads[i].client.post_call(move_call(shown, ids[i], 1))),
    )
    expect replies.count(reply => reply.status() == 200) == 1
    expect replies.count(reply => reply.contains("would have 11 new words")) == 1
  })
}
