import tasks
import test_tabs { BrowserTab, css }
import server/scenarios { becomes_true, wait }
import ./hotel { Hotel, charted, move_call, new_head, seen_by }
import ./main { play }
import ./people { invited_member }
import ./phrases
import ./rows { Settings, Wording }

with scenarios

const nine_words = "один два три четыре пять шесть семь восемь девять"

test "only its own department's heads move a phrase" {
  play(() => {
    team = Hotel()
    id = team.placed(team.ann, "Ваш ключ", 1)
    for other in [team.bo.client, team.tutor, team.admin, invited_member("cy")] {
      for to in [some(2), none] {
        expect other.send(move_call(team.saved(), id, to)) fails e
          and e.message == "Only a department's heads can change its phrases."
      }
    }

    team.ann.move(id, 2)
    expect seen_by(team.admin, id).week == 2

    // Moving it to where it is doesn't count as a third move.
    team.ann.move(id, 2)
    expect team.admin.send(Server.moves.recent()).size == 2
  })
}

test "a phrase needs its links, and a week that exists" {
  play(() => {
    team = Hotel()
    expect team.ann.move(team.ann.add("Ваш счёт"), 1) fails e
      and e.message == "The tutor has to link this phrase before it can go in a week."
    id = team.linked(team.ann, "Ваш ключ")
    for week in [0, 9] {
      expect team.ann.move(id, week) fails e and e.message == "The course has no week {week}."
    }

    team.ann.move(id, 8)
  })
}

test "a week takes ten new words and no more, not counting those that staff have met" {
  play(() => {
    team = Hotel()
    _ = team.placed(team.ann, "Ваш ключ", 1)
    _ = team.placed(team.ann, nine_words, 2)
    _ = team.placed(team.bo, "Ваш номер: один, два", 2)
    _ = team.placed(team.bo, "Ваш ключ: номер три", 2)
    expect team.placed(team.bo, "Ваш счёт", 2) fails e
      and e.message == "Week 2 would have 11 new words, and the limit is 10."
  })
}

test "a postponement may overfill a later week, but only once the head has been shown that" {
  play(() => {
    team = Hotel()
    id = team.placed(team.ann, "Ваш ключ", 1)
    _ = team.placed(team.bo, "Ваш ключ", 3)
    stale = move_call(team.saved(), id, none)
    _ = team.placed(team.bo, nine_words, 3)
    expect team.ann.client.send(stale) fails e
      and e.message.starts_with("The course has just changed.")
    expect seen_by(team.admin, id).week == 1

    team.ann.move(id, none)
    _ = team.placed(team.bo, "Один ключ", 3)
    expect team.placed(team.bo, "Один номер", 3) fails e
      and e.message == "Week 3 would have 12 new words, and the limit is 10."
  })
}

test "a move is refused if someone has since come to lean on the phrase, but not for other changes" {
  play(() => {
    team = Hotel()
    (key, bill) = (team.placed(team.ann, "Ключ", 1), team.placed(team.ann, "Счёт", 1))
    shown = team.saved()
    _ = team.placed(team.bo, "Ваш ключ", 2)
    expect team.ann.client.send(move_call(shown, key, 5)) fails e and e.code == "changed_elsewhere"
    team.ann.client.send(move_call(shown, bill, 5))
  })
}

test "an old screen can't place a phrase that has become another, even if both are free" {
  play(() => {
    team = Hotel()
    _ = team.placed(team.bo, "Вот ваш ключ", 1)
    (ann, id) = (team.ann.client, team.linked(team.ann, "Ваш ключ"))
    stale = move_call(team.saved(), id, 2)
    team.ann.reword(id, it => { it = Wording { russian: "Вот ключ", meaning: "The key" } })
    team.link(id)
    expect ann.send(stale) fails e and e.code == "changed_elsewhere"
  })
}

test "a phrase can't slip out of its week by being deleted or reworded" {
  play(() => {
    team = Hotel()
    ann = team.ann.client
    phrase = seen_by(ann, team.placed(team.ann, "Ваш ключ", 2))
    expect ann.send(Server.phrases.delete(Seen.of(phrase))) fails e
      and e.message == "Move this phrase out of week 2 before you delete it."
    bill = Wording { russian: "Ваш счёт", meaning: "Your bill" }
    expect team.ann.reword(phrase.id, it => { it = bill }) fails e
      and e.message == "Move this phrase out of week 2 before you change its words."
  })
}

test "of two heads who race for a week's last word, exactly one gets it" {
  play(() => {
    team = Hotel()
    _ = team.placed(team.ann, nine_words, 1)
    heads = [team.ann, team.bo]
    ids = [team.linked(team.ann, "Ключ"), team.linked(team.bo, "Мыло")]
    shown = team.saved()
    replies = simulate(
      only: [],
      () => tasks.map_index(2, i => heads[i].client.post_call(move_call(shown, ids[i], 1))),
    )
    expect replies.count(reply => reply.status() == 200) == 1
    expect replies.count(reply => reply.contains("would have 11 new words")) == 1
  })
}

// ## Through the page
// The answers were worked out by hand from `Hotel.with_plan`.

fn week_button(name: Str) -> Text { css(".destinations button", showing: name) }

test "postponing a phrase reveals the later weeks that would have to teach its words"
    with test_tabs {
  play(() => {
    tab = Hotel.with_plan().ann.client.open_tab("/")
    expect not tab.is_visible("Move Ваш номер") and not tab.is_visible("Place Ваш ключ")
    tab.click("Move Вот ваш ключ")
    tab.click(week_button("Week 4"))
    expect tab.texts(css(".consequences > li")) == [
      "Week 1 would no longer teach 4 → 2 new words вот ключ",
      "Week 2 would have to teach 2 → 3 new words вот for Вот ваш халат Housekeeping",
      "Week 3 would have to teach 0 → 1 new word ключ for Ключ готов Front Office",
    ]

    tab.click("Postpone to week 4")
    expect charted(tab) == [2, 3, 1, 0] and tab.count(css("dialog")) == 0
    expect tab.texts(css(".free-phrases .status")) == ["Free from week 2", "Free from week 3"]
    expect tab.texts(css(".recent-moves p"))[..3] == [
      "Ann moved «Вот ваш ключ» from week 1 to week 4.",
      "Some of its words fell to week 2 and week 3.",
      "Ann moved «Ключ готов» to week 3.",
    ]
  })
}

test "on a phone, the button that postpones a phrase comes after the weeks that it affects"
    with test_tabs {
  play(() => {
    team = Hotel()
    _ = team.placed(team.ann, "Вот ваш ключ, пожалуйста", 1)
    _ = team.placed(team.bo, "Вот халат", 2)
    _ = team.placed(team.bo, "Ваш ключ, пожалуйста", 3)
    tab = team.ann.client.open_tab("/phrases/{team.saved().phrases[0].id}")
    tab.resize(390, 664)
    tab.click("Move or postpone")
    tab.click(week_button("Week 4"))
    expect tab.texts(css(".consequences .tally"))
      == ["4 → 0 new words", "1 → 2 new words", "0 → 3 new words"]
    effects = tab.bounding_box(css(".consequences"))
    expect effects.y + effects.height <= tab.bounding_box("Postpone to week 4").y
  })
}

test "a head is shown what each week would cost, and can't choose a full one" with test_tabs {
  play(() => {
    tab = Hotel.with_plan().ann.client.open_tab("/")
    tab.click("Place Халат готов")
    expect tab.texts(css(".destinations small")) == ["No room", "Free", "Free", "Free"]
    expect tab.is_visible("No week's new words would change.") and tab.is_enabled("Place in week 2")
    tab.click(week_button("Week 1"))
    expect tab.is_visible("2 over the limit") and tab.is_disabled("Place in week 1")
    tab.click("Cancel")

    tab.click("Place Ваш счёт, спасибо")
    expect tab.texts(css(".destinations small")) == ["No room", "+2 words", "+2 words", "+2 words"]
    expect tab.texts(css(".consequences > li"))
      == ["Week 2 would teach 2 → 4 new words счёт спасибо"]
    expect tab.count(css("dialog .danger")) == 0
    tab.click("Place in week 2")
    expect charted(tab) == [4, 4, 0, 0]
  })
}

test "bringing a phrase forward takes its words from the later weeks" with test_tabs {
  play(() => {
    team = Hotel.with_plan()
    _ = team.placed(team.ann, "Вот счёт", 4)
    tab = team.ann.client.open_tab("/")
    tab.click("Move Вот счёт")
    tab.click(week_button("Week 2"))
    expect tab.texts(css(".consequences > li")) == [
      "Week 2 would teach 2 → 3 new words счёт",
      "Week 4 would no longer teach 1 → 0 new words счёт",
    ]
    tab.click("Bring forward to week 2")
    expect charted(tab) == [4, 3, 0, 0]
    expect tab.count(css(".recent-moves .warning")) == 0
  })
}

test "taking a phrase out shows the words that go, and the week that it overfills" with test_tabs {
  play(() => {
    team = Hotel.with_plan()
    _ = team.placed(team.ann, "Один, два, три, четыре", 3)
    tab = team.bo.client.open_tab("/")
    expect not tab.is_visible("Place Уборка")
    tab.click("Move Вот ваш халат")
    tab.click(week_button("Later"))
    expect tab.texts(css(".consequences > li")).last() == "No week would teach халат"
    tab.click("Cancel")

    tab.click("Move Номер готов")
    tab.click(week_button("Later"))
    expect tab.texts(css(".consequences > .is-over")) == [
      "Week 3 would have to teach 4 → 5 new words 1 over the limit готов for Ключ готов Front Office",
    ]
    expect tab.has_text(css("dialog"), "You can still move it")
    tab.click("Postpone until later")
    expect tab.has_text(css("#week-3"), "1 over the limit")

    // The week still takes a phrase that adds nothing to it.
    tab.click("Place Ваш ключ")
    tab.click(week_button("Week 3"))
    expect tab.is_enabled("Place in week 3")
  })
}

// Opens the dialog of a phrase whose two words week 2 leans on.
fn leaned_on(limit: rows.Limit) -> BrowserTab {
  team = Hotel()
  team.set(Settings { limit, week_count: 4 })
  _ = team.placed(team.ann, "Вот ключ", 1)
  _ = team.placed(team.bo, "Вот ваш новый ключ", 2)
  tab = team.ann.client.open_tab("/")
  tab.click("Move Вот ключ")
  tab
}

test "a postponement that overfills another week warns of that, and isn't suggested"
    with test_tabs {
  play(() => {
    tab = leaned_on(3)
    expect tab.texts(css(".destinations button")) == [
      "Week 1 It's here now", "Week 2 No room", "Week 3 Overfills week 2",
      "Week 4 Overfills week 2", "Later Waiting list Overfills week 2",
    ]
    expect tab.count(css(".destinations :is(.is-free, [aria-pressed=true])")) == 0
    expect tab.texts(css("dialog .alert")) == ["Choose a week, or Later."]

    tab.click(week_button("Week 3"))
    tab.click("Postpone to week 3")
    expect charted(tab) == [0, 4, 0, 0]
  })
}

test "a postponement is free if the week that takes over its words has room for them"
    with test_tabs {
  play(() => {
    tab = leaned_on(4)
    expect tab.texts(css(".destinations [aria-pressed=true]")) == ["Week 2 +2 words"]
    expect tab.texts(css(".destinations .is-free")) == ["Week 3 Free", "Week 4 Free"]
    expect tab.count(css(".destinations .warning")) == 0
  })
}

test "a button names up to three weeks that it would overfill, and counts any more" with test_tabs {
  play(() => {
    team = Hotel()
    _ = team.placed(team.ann, "Четыре, три, два, один", 1)
    for at, text in ["Один ключ", "Два халата", "Три номера", "Четыре стола"] {
      _ = team.placed(team.bo, text, at + 2)
    }

    team.set(Settings { limit: 1, week_count: 6 })
    tab = team.ann.client.open_tab("/")
    tab.click("Move Четыре, три, два, один")
    expect tab.texts(css(".destinations .warning")) == ["Overfills 4 weeks", "Overfills 4 weeks"]
    team.bo.move(team.saved().phrases[2].id, none)
    expect becomes_true(15s, () => tab.has_text(week_button("Later"), "Overfills weeks 2, 4, 5"))
  })
}

test "a phrase can be postponed under a lowered limit, though that overfills two weeks"
    with test_tabs {
  play(() => {
    team = Hotel()
    team.set(Settings { limit: 2 })
    _ = team.placed(team.ann, "Ваш ключ", 1)
    _ = team.placed(new_head(team.admin, "Remzi", "Restaurant"), "Ключ, стол, кофе", 2)
    _ = team.placed(new_head(team.admin, "Sema", "Spa"), "Ваш халат готов", 3)
    team.set(Settings { limit: 1 })
    tab = team.ann.client.open_tab("/")
    tab.click("Move Ваш ключ")
    expect tab.texts(css(".destinations button"))
      == ["Week 1 It's here now", "Week 2 No room", "Week 3 No room"]
        + [4, 5, 6, 7, 8].map(week => "Week {week} Overfills weeks 2, 3")
        + ["Later Waiting list Overfills weeks 2, 3"]

    tab.click(week_button("Week 4"))
    expect tab.texts(css(".consequences > li > .row:first-child")) == [
      "Week 1 would no longer teach 2 → 0 new words",
      "Week 2 would have to teach 2 → 3 new words 2 over the limit",
      "Week 3 would have to teach 2 → 3 new words 2 over the limit",
    ]
    tab.click("Postpone to week 4")
    expect charted(tab)[..4] == [0, 3, 3, 0]
  })
}

test "if a move's effects change while a head is reading them, the first press is stopped"
    with test_tabs {
  play(() => {
    team = Hotel.with_plan()
    tab = team.bo.client.open_tab("/")
    tab.click("Move Вот ваш халат")
    tab.click(week_button("Later"))
    _ = team.placed(team.ann, "Ваш халат", 4)
    expect becomes_true(15s, () => tab.is_visible("Week 4 would have to teach"))
    tab.click("Postpone until later")
    expect tab.has_text(css("dialog"), "changed") and tab.is_visible("Postpone until later")
    tab.click("Postpone until later")
    expect charted(tab) == [4, 1, 0, 1]
  })
}

test "a head whose move is overtaken by the tutor is told that the week has been taught"
    with test_tabs {
  play(() => {
    team = Hotel.with_plan()
    tab = team.bo.client.open_tab("/")
    tab.click("Place Ваш ключ")
    tab.set_network(:late_request(2s))
    tab.click("Place in week 1")
    team.teach(1)
    expect becomes_true(
      15s,
      () => tab.is_visible("Week 1 has been taught, so it can't be changed."),
    )
  })
}

test "a move goes through without a complaint, whatever the network does" with test_tabs {
  play(() => {
    tab = Hotel.with_plan().ann.client.open_tab("/")
    tab.click("Move Вот ваш ключ")
    tab.set_network(each(:lost_request(1), :lost_reply(1), :repeat(5s)))
    tab.click("Postpone to week 2")
    wait(45s)
    expect tab.count(css("dialog")) == 0 and not tab.has_text(css("body"), "changed")
    expect charted(tab) == [2, 4, 0, 0]
  })
}
