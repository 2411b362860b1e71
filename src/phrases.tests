import test_tabs { css }
import server/scenarios
import ./hotel { Head, Hotel, reword_call, seen_by }
import ./main { play }
import ./old_courses { play_old_course }
import ./people { invited_member }
import ./departments

with scenarios

test "nobody but its heads adds, rewords or deletes a department's phrases" {
  play(() => {
    Hotel { admin, tutor, ann, bo } = Hotel()
    id = ann.add("Ваш ключ")
    wording = Wording { russian: "Ваш счёт", meaning: "Your bill" }
    for other in [bo.client, tutor, admin, invited_member("cy")] {
      phrase = seen_by(other, id)
      expect not phrase.may_change
      expect other.send(Server.phrases.add(ann.department_id, wording)) fails e
        and e.message == "Only a department's heads can add its phrases."
      expect other.send(reword_call(phrase, it => { it = wording })) fails e
        and e.message == "Only a department's heads can change its phrases."
      expect other.send(Server.phrases.delete(Seen.of(phrase))) fails e and e.kind is :forbidden
    }
  })
}

test "phrases stay with their department when its head changes" {
  play(() => {
    Hotel { admin, ann, bo, .. } = Hotel()
    id = ann.add("Ваш ключ")
    admin.send(Server.people.set_department(ann.user_id, none))
    admin.send(Server.people.set_department(bo.user_id, ann.department_id))
    expect ann.client.send(Server.phrases.delete(Seen.of(seen_by(ann.client, id)))) fails e
      and e.kind is :forbidden
    bo.client.send(Server.phrases.delete(Seen.of(seen_by(bo.client, id))))
  })
}

test "a department that has phrases can't be removed" {
  play(() => {
    team = Hotel()
    _ = team.ann.add("Ваш ключ")
    expect team.admin.send(Server.departments.remove(Seen.of(team.saved().departments[0]))) fails e
      and e.message == "A department that has phrases can't be removed."
  })
}

test "a department can't have a phrase twice, but two departments can share one" {
  play(() => {
    Hotel { ann, bo, .. } = Hotel()
    _ = ann.add("Ваш счёт, пожалуйста.")
    expect ann.add("ваш счет пожалуйста") fails e
      and e.message == "Your department already has that phrase."
    _ = bo.add("Ваш счёт, пожалуйста.")
  })
}

test "a question isn't the same phrase as its answer" {
  play(() => {
    team = Hotel()
    for text in ["Всё в порядке?", "Всё в порядке."] { _ = team.ann.add(text) }
    expect team.saved().phrases.size == 2
  })
}

// Staff would say the same thing for two of these just if they have the same number.
const sayings: [(Int, Str)] = [
  (1, "С вас 10."),
  (1, "«с вас — 10!»"),
  (2, "С вас 10?"),
  (2, "С вас... 10 ?!"),
  (3, "С вас 10 €"),
  (3, "С вас: 10€."),
  (4, "С вас 10 $"),
  (5, "С вас 10%"),
  (6, "С вас? 10."),
]

test "a phrase is refused as a repeat just if it says the same, whether it's added or reworded" {
  play(() => {
    ann = Hotel().ann
    (number, text) = sayings[each(0..sayings.size)]
    _ = ann.add(text)
    id = ann.add("С вас 10 ₺")
    for (other_number, other) in sayings {
      wording = Wording { russian: other, meaning: "Ten, please" }
      rewording = reword_call(seen_by(ann.client, id), it => { it = wording })
      if other_number == number {
        expect ann.add(other) fails e and e.message == "Your department already has that phrase."
        expect ann.client.send(rewording) fails e
          and e.message == "Your department already has that phrase."
      } else {
        ann.client.send(Server.phrases.delete(Seen.of(seen_by(ann.client, ann.add(other)))))
        _ = ann.client.send(rewording)
        ann.reword(id, it => { it.russian = "С вас 10 ₺" })
      }
    }
  })
}

test "changing ё to е changes a phrase's words, and adding a stress mark doesn't" {
  play(() => {
    team = Hotel()
    id = team.placed(team.ann, "Всё включено.", 1)
    links = seen_by(team.tutor, id).links
    team.ann.reword(id, it => { it.russian = "Всё включено\u{301}!" })
    expect seen_by(team.tutor, id).links == links and seen_by(team.tutor, id).week == 1

    expect team.ann.reword(id, it => { it.russian = "Все включено." }) fails e
      and e.message == "Move this phrase out of week 1 before you change its words."
    team.ann.move(id, none)
    for text in ["Все включено.", "Всё включено."] {
      team.ann.reword(id, it => { it.russian = text })
      expect seen_by(team.tutor, id).links.is_empty()
      team.link(id)
    }
  })
}

test "a stress that's typed as a separate sign is refused, and a real stress mark isn't" {
  play(() => {
    ann = Hotel().ann
    expect ann.add("Пожа\u{b4}луйста") fails e
      and e.field == "russian"
      and e.message.starts_with("Take out the \u{b4}")
    id = ann.add("Пожа\u{301}луйста")
    expect russian.forms(seen_by(ann.client, id).wording.russian).size == 1
    for text in ["Пожа\u{b4}луйста", "Пожалуйста\u{b4}"] {
      expect ann.reword(id, it => { it.russian = text }) fails e
        and e.field == "russian"
        and e.message.starts_with("Take out the \u{b4}")
    }
  })
}

// ## Through the page

test "a phrase that was saved with a separate stress sign opens, and its meaning can be changed"
    with test_tabs {
  play_old_course(admin => {
    tab = admin.open_tab("/")
    tab.click("Пожа\u{b4}луйста")
    tab.click("Reword")
    tab.type("What it means", "You're welcome")
    tab.click("Save")
    expect tab.texts(css(".meaning")) == ["You're welcome"] and tab.is_visible("Needs 1 new word")

    tab.click("Reword")
    tab.type("In Russian", "Да, пожа\u{b4}луйста")
    tab.click("Save")
    expect tab.has_text(css("dialog"), "Take out the \u{b4}")
    tab.type("In Russian", "Пожалуйста")
    tab.click("Save")
    expect tab.texts(css("h1")) == ["Пожалуйста"] and tab.is_visible("With the tutor")
  })
}

test "a head adds phrases one after another, and everyone sees them" with test_tabs {
  play(() => {
    Hotel { ann, bo, .. } = Hotel()
    tab = ann.client.open_tab("/phrases")
    expect tab.is_visible("There are no phrases yet. Department heads add them.")
    tab.click("Add a phrase")
    for (text, meaning) in [("Ваш ключ", "Your key"), ("Ваш счёт", "Your bill"), ("Privet", "Hi")] {
      tab.type("In Russian", text)
      tab.type("What it means", meaning)
      tab.click("Add")
    }

    expect tab.is_visible("Write the phrase in Cyrillic, in up to 200 characters.")
    expect tab.value("In Russian") == "Privet"

    _ = bo.add("Уборка", "Cleaning")
    staff = invited_member("cy").open_tab("/phrases")
    expect not staff.is_visible("Add a phrase")
    expect staff.texts(css("tbody tr")) == [
      "Уборка Cleaning Housekeeping With the tutor",
      "Ваш счёт Your bill Front Office With the tutor",
      "Ваш ключ Your key Front Office With the tutor",
    ]
  })
}

test "a head rewords a phrase and deletes it, and another head is offered neither" with test_tabs {
  play(() => {
    Hotel { ann, bo, .. } = Hotel()
    address = "/phrases/{ann.add("Ваш ключ")}"
    other = bo.client.open_tab(address)
    expect other.is_visible("vaş klyuç")
      and not other.is_visible("Reword")
      and not other.is_visible("Delete")

    tab = ann.client.open_tab(address)
    tab.click("Reword")
    tab.type("In Russian", "Вот ключ")
    tab.click("Save")
    expect tab.texts(css("h1")) == ["Вот ключ"]
    tab.click("Delete")
    tab.click("Delete it")
    expect tab.address() == "/phrases"
    other.reload()
    expect other.is_visible("That phrase has been deleted.")
  })
}

test "a phrase shows who brings each of its words, and where they'd go without it" with test_tabs {
  play(() => {
    tab = Hotel.with_plan().ann.client.open_tab("/phrases")
    tab.click("Вот ваш ключ")
    expect tab.texts(css("tbody tr")) == [
      "вот vot Front Office Week 1 Week 2",
      "ваш vaş Front Office Housekeeping Week 1 Week 1",
      "ключ klyuç Front Office Week 1 Week 3",
    ]
    expect not tab.is_visible("Change the links")

    tab.click("Move or postpone")
    tab.click("Postpone to week 2")
    expect tab.is_visible("In week 2")
  })
}
