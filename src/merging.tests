import tasks
import server/scenarios { kill, start }
import ./hotel { agree_call, correct_call, mark_call, merge_call, move_call, seen_by, send_call }
import ./main { play }
import ./old_courses { play_old_course }
import ./people { invited_member }
import ./phrases
import ./proposal_list
import ./two_towels { TwoTowels }

with scenarios

fn tallies_of(shown: Merge) -> List<(Int, Int, Int)> {
  shown.tallies.map(it => (it.week, it.count_before, it.count_after))
}

test "a preview changes nothing, and confirming it changes just the other word and its links" {
  play(() => {
    team = TwoTowels().team
    before = team.saved()
    shown = team.preview_merge("полотенце", "полотенца")
    expect shown.phrases.map(it => (it.russian[..], it.week else 0))
      == [("Вам нужны полотенца", 2), ("Вот полотенца", 0)]
    expect tallies_of(shown) == [(2, 3, 2)]
    expect team.saved() == before and team.counts() == [4, 3, 2, 0]

    team.tutor.send(merge_call(shown))
    var expected = copy before
    expected.words.retain(it => it != shown.other)
    for (at, link) in [(2, 2), (4, 1)] {
      expected.phrases[at].links[link].word_id = shown.kept.id
      expected.phrases[at].word_ids[link] = shown.kept.id
    }

    expect team.saved() == expected and team.counts() == [4, 2, 2, 0]
  })
}

test "a phrase that had both words keeps both forms, and counts the word once" {
  play(() => {
    TwoTowels { team, spa, .. } = TwoTowels()
    id = team.placed(spa, "Чай, чаю", 4)
    expect tallies_of(team.preview_merge("чай", "чаю")) == [(4, 2, 1)]
    team.merge("чай", "чаю")
    (phrase, tea) = (seen_by(team.tutor, id), team.word("чай").id)
    expect phrase.links == [Link { form: "чай", word_id: tea }, Link { form: "чаю", word_id: tea }]
    expect phrase.word_ids == [tea] and team.counts() == [4, 3, 2, 1]
  })
}

test "a word that no phrase has can be merged away, or be the one that's kept" {
  play(() => {
    TwoTowels { team, spa, .. } = TwoTowels()
    for text in ["Воды", "Водой"] {
      id = team.linked(spa, text)
      spa.client.send(Server.phrases.delete(Seen.of(seen_by(spa.client, id))))
    }

    expect team.preview_merge("вода", "воды").phrases.is_empty()
    team.merge("вода", "воды")
    expect team.preview_merge("водой", "вода").tallies.is_empty()
    team.merge("водой", "вода")
    expect team.saved().words.filter(it => it.spelling.starts_with("вод")).size == 1
    expect team.counts() == [4, 3, 2, 0]
  })
}

test "heads and staff can't merge, and nobody can merge a word with itself" {
  play(() => {
    team = TwoTowels().team
    (before, shown) = (team.saved(), team.preview_merge("полотенце", "полотенца"))
    for client in [team.bo.client, invited_member("cy")] {
      refusal = "Only the tutor can merge words."
      expect client.send(merge_call(shown)) fails e and e.message == refusal
      expect client.send(Server.merging.preview(shown.kept.id, shown.other.id)) fails e
        and e.message == refusal
    }

    word = team.word("ключ")
    call = merge_call(Merge { ..team.preview_merge("ваш", "ключ"), kept: word })
    expect team.tutor.send(call) fails e and e.message == "A word can't be merged with itself."
    expect team.saved() == before
  })
}

test "an admin's old screen can't make a merge again, or the other way round" {
  play(() => {
    team = TwoTowels().team
    shown = [
      team.preview_merge("полотенце", "полотенца"),
      team.preview_merge("полотенца", "полотенце"),
    ]
    team.merge("полотенце", "полотенца")
    before = team.saved()
    for stale in shown {
      expect team.admin.send(merge_call(stale)) fails e
        and e.message == "One of these words has since been merged or deleted."
    }

    expect team.saved() == before
  })
}

test "a taught word can be kept, but it can't leave" {
  play(() => {
    team = TwoTowels().team
    stale = team.preview_merge("полотенца", "полотенце")
    team.teach(1)
    before = team.saved()
    expect team.tutor.send(merge_call(stale)) fails e
      and e.message == "«полотенце» has been taught, so it has to be the one that's kept."
    expect team.merge("ваш", "вот") fails e
      and e.message == "Both words have been taught, so they can't be merged."
    expect team.saved() == before

    team.merge("полотенце", "полотенца")
    expect team.counts() == [4, 2, 2, 0] and team.saved().phrases[..2] == before.phrases[..2]
  })
}

type Event = correct_kept | correct_other | link_another | delete | move | reword | recount

test "a merge is refused if either word, its phrases or its counts have changed" {
  play(() => {
    TwoTowels { team, spa, towels } = TwoTowels()
    shown = team.preview_merge("полотенце", "полотенца")
    waiting = seen_by(team.bo.client, shown.phrases[1].id)
    match each(Event.all) {
      :correct_kept => _ = team.admin.send(correct_call(shown.kept, it => { it.meaning = "towel" }))
      :correct_other =>
        _ = team.admin.send(correct_call(shown.other, it => { it.meaning = "towel" }))
      :link_another => _ = team.linked(spa, "Ещё полотенца")
      :delete => team.bo.client.send(Server.phrases.delete(Seen.of(waiting)))
      :move => team.bo.move(waiting.id, 4)
      :reword => team.bo.reword(towels, it => { it.russian = "Вам нужны полотенца?" })
      :recount => _ = team.placed(spa, "Халат", 2)
    }

    before = team.saved()
    expect team.tutor.send(merge_call(shown)) fails e and e.code == "changed_elsewhere"
    expect team.saved() == before
    expect team.merge("полотенце", "полотенца") succeeds
  })
}

test "a change that the tutor wasn't shown doesn't stop a merge, and isn't undone by it" {
  play(() => {
    TwoTowels { team, spa, towels } = TwoTowels()
    shown = team.preview_merge("полотенце", "полотенца")
    _ = team.placed(spa, "Ещё полотенце", 4)
    team.bo.reword(towels, it => { it.note = "At the door" })
    team.tutor.send(merge_call(shown))
    expect team.counts() == [4, 2, 2, 1]
    expect seen_by(team.tutor, towels).wording.note == "At the door"
  })
}

test "a merge leaves a proposal open, and ends an agreement only if its changes of words change" {
  play(() => {
    TwoTowels { team, towels, .. } = TwoTowels()
    moves = [(towels[..], some(4)), (team.saved().phrases[5].id[..], some(4))]
    _ = team.bo.client.send(send_call(team.saved(), moves))
    team.merge("ключ", "вот")
    expect team.bo.client.send(Server.proposal_list.awaited_count()) == 0

    team.merge("полотенце", "полотенца")
    [shown] = team.admin.send(Server.proposal_list.get()).open else panic("it's still open")
    expect shown.words.map(it => it.spelling[..]) == ["вам", "нужны", "ваше"]
    expect not team.ann.client.send(agree_call(shown)).is_made
    expect team.bo.client.send(agree_call(shown)).is_made and team.counts() == [3, 0, 3, 2]
  })
}

test "a merge in a course that an older build saved keeps both of все and всё linked" {
  play_old_course(admin => {
    saved = admin.send(Server.course.get())
    ids = ["вот", "все"].map(spelling => saved.words.filter(it => it.spelling == spelling)[0].id)
    admin.send(merge_call(admin.send(Server.merging.preview(ids[0], ids[1]))))
    links = admin.send(Server.course.get()).phrases.flat_map(it => it.links)
    expect links.filter(it => it.word_id == ids[0]).map(it => it.form[..]) == ["вот", "все", "всё"]
  })
}

// ## At the same time

test "if a merge races with the opposite one, a move or a lesson, just one wins" {
  play(() => {
    TwoTowels { team, towels, .. } = TwoTowels()
    call = merge_call(team.preview_merge("полотенца", "полотенце"))
    (rival, rival_call, counts_if_rival_wins) = match each(0..3) {
      0 => (team.admin, merge_call(team.preview_merge("полотенце", "полотенца")), [4, 2, 2, 0])
      1 => (team.bo.client, move_call(team.saved(), towels, 4), [4, 0, 3, 2])
      else => (team.admin, mark_call(team.saved(), 1), [4, 3, 2, 0])
    }

    replies = simulate(only: [], () => tasks.map_index(2, i => {
      if i == 0 { team.tutor.post_call(call) } else { rival.post_call(rival_call) }
    }))

    expect replies.count(it => it.status() < 300) == 1
    is_merged = replies[0].status() < 300
    expect team.counts() == if is_merged { [4, 2, 2, 0] } else { counts_if_rival_wins }
    expect team.saved().words.any(it => it.spelling == "полотенце") != is_merged
  })
}

test "a merge is made whole or not at all, even if the server or its disk fails" {
  set_time_limit(2m)
  play(() => {
    team = TwoTowels().team
    call = merge_call(team.preview_merge("полотенце", "полотенца"))
    (before, tutor) = (team.saved(), team.tutor.with_header("idempotency-key", "merge"))
    _ = simulate(() => tutor.post_call(call))
    found = team.saved()
    tutor.send(call)
    kill()
    start([])
    expect found == before or found == team.saved()
    expect team.counts() == [4, 2, 2, 0] and team.saved().words.size == before.words.size - 1
  })
}
