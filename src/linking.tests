import tasks
import test_tabs { BrowserTab, css }
import server/scenarios
import ./hotel { Hotel, charted, course_for, link_call, seen_by }
import ./main { play }
import ./people { invited_member }
import ./rows { Settings, Wording }

with scenarios

test "only the tutor, or an admin standing in, links a phrase" with test_tabs {
  play(() => {
    Hotel { admin, tutor, ann, .. } = Hotel()
    id = ann.add("Ваш ключ")
    for other in [ann.client, invited_member("cy")] {
      expect other.open_tab("/linking").count(css("form")) == 0
      expect other.send(link_call(course_for(other), id)) fails e
        and e.message == "Only the tutor can link a phrase to its words."
    }

    for linker in [tutor, admin] {
      expect linker.send(link_call(course_for(linker), id)) is :saved
    }
  })
}

test "a word is in the vocabulary once, however it's written" {
  play(() => {
    team = Hotel()
    _ = team.linked(team.ann, "Ваш счёт")
    _ = team.linked(team.bo, "Вот сче\u{301}т")
    expect team.saved().words.map(word => copy word.spelling) == ["ваш", "счёт", "вот"]
  })
}

test "a pasted word that has a soft hyphen or a non-breaking one is still that word"
    with test_tabs {
  play(() => {
    team = Hotel()
    _ = team.placed(team.ann, "Полотенце по-русски", 1)
    text = "Поло\u{ad}тенце по\u{2011}русски ❤\u{fe0f}"
    _ = team.bo.add(text)
    tab = team.tutor.open_tab("/linking")
    expect tab.texts(css(".verdict"))
      == ["polotentse In the vocabulary", "po-russki In the vocabulary"]
    tab.click("Save the links of {text}")
    expect team.bo.client.open_tab("/").texts(css(".waiting .status")) == ["Free from week 1"]
  })
}

test "a word that has a non-breaking hyphen is marked where it's new" with test_tabs {
  play(() => {
    team = Hotel()
    _ = team.placed(team.ann, "Говорите по\u{2011}русски", 1)
    expect team.tutor.open_tab("/").texts(css("mark")) == ["Говорите", "по\u{2011}русски"]
  })
}

test "links are refused unless they fit the phrase, and then add no words" {
  play(() => {
    team = Hotel()
    seen = Seen.of(Subject { id: team.ann.add("Ваш ключ"), russian: "Ваш ключ", links: [] })
    your = Choice { form: "ваш", spelling: "ваш", meaning: "your" }
    key = Choice { form: "ключ", spelling: "ключ", meaning: none }
    expect team.tutor.send(Server.linking.link(seen, [your])) fails e
      and e.message == "Those aren't the words in this phrase."
    expect team.tutor.send(Server.linking.link(seen, [your, key])) fails e
      and e.message == "Say what this new word means."
    blanks = [your, key].map(choice => Choice { ..choice, spelling: none })
    expect team.tutor.send(Server.linking.link(seen, blanks)) fails e
      and e.message == "Link at least one word."
    expect team.saved().words.is_empty()
  })
}

test "changing a phrase's words sends it back to the tutor, whose old screen is then refused" {
  play(() => {
    team = Hotel()
    id = team.linked(team.ann, "Ваш ключ")
    stale = link_call(team.saved(), id)
    for (text, link_count) in [("Ваш ключ!", 2), ("Ваш счёт", 0)] {
      team.ann.reword(id, it => { it = Wording { russian: text, meaning: "Yours" } })
      expect seen_by(team.tutor, id).links.size == link_count
    }

    expect team.tutor.send(stale) fails e and e.code == "changed_elsewhere"
  })
}

test "an admin's old screen can't undo the links that the tutor has made since" {
  play(() => {
    team = Hotel()
    id = team.ann.add("Ваш ключ")
    stale = link_call(team.saved(), id)
    team.link(id, [("ваш", "")])
    expect team.admin.send(stale) fails e and e.code == "changed_elsewhere"
    expect seen_by(team.admin, id).links.size == 1
  })
}

test "the tutor links forms to words, and the next phrase learns from that" with test_tabs {
  play(() => {
    team = Hotel()
    _ = team.bo.add("Вот 2 полотенца")
    tab = team.tutor.open_tab("/linking")
    expect tab.texts(css("nav .count")) == ["1"] and tab.value("Word for 2") == ""
    tab.type("Word for полотенца", "полотенце")
    tab.type("Meaning of полотенца", "towel")
    tab.click("Save the links of Вот 2 полотенца")
    expect tab.is_visible("Say what this new word means.")
    tab.type("Meaning of вот", "here is")
    tab.click("Save the links of Вот 2 полотенца")
    expect tab.is_visible("There's nothing to link. New phrases will appear here.")

    id = team.ann.add("Полотенца? Нет полотенец")
    tab.reload()
    expect tab.value("Word for полотенца") == "полотенце"
    tab.click("A form of полотенце?")
    tab.type("Word for нет", "")
    expect tab.texts(css(".verdict"))
      == ["towel In the vocabulary", "Not counted", "towel In the vocabulary"]
    tab.click("Save the links of Полотенца? Нет полотенец")
    words = team.saved().words
    expect words.map(word => "{word.spelling}: {word.meaning}")
      == ["вот: here is", "полотенце: towel"]
    expect seen_by(team.tutor, id).word_ids == [words[1].id]
  })
}

test "a Russian word with a Latin letter in it isn't left uncounted unless the tutor clears it"
    with test_tabs {
  play(() => {
    team = Hotel()
    _ = team.placed(team.ann, "Ваш ключ", 1)
    text = "Ваш {each("cчёт", "сч\u{eb}т", "SPA-центр")}"
    id = team.bo.add(text)
    tab = team.tutor.open_tab("/linking")
    tab.click("Save the links of {text}")
    expect team.bo.client.open_tab("/").texts(css(".waiting .status")) == ["With the tutor"]

    form = russian.forms(text)[1]
    tab.type("Word for {form}", "слово")
    tab.type("Meaning of {form}", "word")
    tab.click("Save the links of {text}")
    expect seen_by(team.tutor, id).word_ids.size == 2
  })
}

test "the tutor finds a word by how it begins, or by what it means" with test_tabs {
  play(() => {
    tab = Hotel.with_plan().tutor.open_tab("/linking")
    tab.type("Word for уборка", each("СЧЕ", "sçyot"))
    expect tab.texts(css("[role=option] [lang=ru]")) == ["счёт"]
    tab.click(css("[role=option]"))
    expect tab.value("Word for уборка") == "счёт"
  })
}

test "relinking a placed phrase changes its week's count" with test_tabs {
  play(() => {
    tab = Hotel.with_plan().tutor.open_tab("/phrases")
    tab.click("Вот ваш ключ")
    tab.click("Change the links")
    tab.type("Word for вот", "")
    tab.click("Save the links of Вот ваш ключ")
    tab.click("Change the links")
    expect tab.value("Word for вот") == "" and tab.value("Word for ключ") == "ключ"
    tab.click("Course")
    expect charted(tab) == [3, 3, 0, 0]
  })
}

const all_inclusive = "Все знают, что всё включено."

test "все and всё get a row each, and need a hint to have two meanings" with test_tabs {
  play(() => {
    team = Hotel()
    id = team.ann.add(all_inclusive)
    tab = team.tutor.open_tab("/linking")
    forms: List<Text> = ["все", "знают", "что", "всё", "включено"]
    expect tab.texts(css(".choice > [lang=ru]")) == forms
    for at, meaning in ["everyone", "know", "that", "everything", "included"] {
      tab.type("Meaning of {forms[at]}", meaning)
    }

    tab.click("Save the links of {all_inclusive}")
    expect team.saved().words.is_empty()
    expect tab.has_text(css(".choice:has([value=всё]) .field-error"), "add a hint")

    tab.type("Word for всё", "всё (целиком)")
    tab.click("Save the links of {all_inclusive}")
    expect team.saved().words.map(word => "{word.spelling}: {word.meaning}") == [
      "все: everyone",
      "знают: know",
      "что: that",
      "всё (целиком): everything",
      "включено: included",
    ]
    team.ann.move(id, 1)
    expect team.tutor.open_tab("/").texts(css("#week-1 .tally")) == ["5 of 10 new words"]
  })
}

test "the tutor can leave out всё and count все" with test_tabs {
  play(() => {
    team = Hotel()
    id = team.ann.add("Всё, все")
    team.link(id, [("всё", "")])
    tab = team.tutor.open_tab("/phrases/{id}")
    tab.click("Change the links")
    expect tab.value("Word for всё") == "" and tab.value("Word for все") == "все"
    tab.click("Course")
    expect tab.texts(css("mark")) == ["все"]
  })
}

// The first two are one spelling, as the vocabulary sees it.
const spellings: [Str] = ["замок", "ЗА\u{301}МОК", "замок (дверной)"]
const meanings: [Str?] = ["castle", " castle ", "lock", none]

data Entry { spelling: Int where 0 <= it <= 2, meaning: Int where 0 <= it <= 3 }

// The first field that the form should be refused at. `known` has the vocabulary.
fn first_fault(known: [Entry], entries: [Entry]) -> Text? {
  for row, entry in entries {
    earlier =
      (known + entries[..row]).first_where(it => (it.spelling == 2) == (entry.spelling == 2))
    meaning = meanings[entry.meaning]?.trim()
    if earlier is some(first) {
      if meaning is not none and meaning != meanings[first.meaning]?.trim() {
        return "choices[{row}].spelling"
      }
    } else if meaning is none {
      return "choices[{row}].meaning"
    }
  }

  none
}

fn Entry.choice(self, form: Str) -> Choice {
  Choice { form, spelling: spellings[@spelling], meaning: meanings[@meaning].map(it => Text(it)) }
}

// `rival` is a word that an admin adds first.
test "every meaning that the tutor gives a new word is saved, or else nothing is" (
  entries: [Entry; 3],
  rival: Entry?,
) {
  set_time_limit(2m)
  play(() => {
    team = Hotel()
    (text, forms) = ("Раз, два, три", ["раз", "два", "три"])
    seen = Seen.of(Subject { id: team.ann.add(text), russian: text, links: [] })
    choices = List.filled_by(3, row => entries[row].choice(forms[row]))
    var known = List<Entry>()
    if rival is some(entry) and meanings[entry.meaning] is not none {
      other = Seen.of(Subject { id: team.bo.add("Да"), russian: "Да", links: [] })
      expect team.admin.send(Server.linking.link(other, [entry.choice("да")])) is :saved
      known.push(entry)
    }

    before = team.saved()
    if first_fault(known, entries) is some(field) {
      expect team.tutor.send(Server.linking.link(seen, choices)) fails e and e.field == field
      expect team.saved() == before
      return
    }

    expect team.tutor.send(Server.linking.link(seen, choices)) is :saved
    saved = team.saved()
    expect saved.words.size == Set.of((known + entries).map(it => it.spelling == 2)).size
    for row, link in saved.phrases[0].links {
      given = choices[row].meaning else continue
      expect saved.words.any(it => it.id == link.word_id and it.meaning.trim() == given.trim())
    }
  })
}

// ## Links that would overfill a week

// Weeks 1 and 2 are both full, and week 2 has its ваш from week 1.
fn two_full_weeks() -> Hotel {
  team = Hotel()
  team.set(Settings { limit: 3, week_count: 4 })
  _ = team.placed(team.ann, "Вот ваш ключ", 1)
  _ = team.placed(team.bo, "Ваш стол уже готов", 2)
  team
}

// Opens the form of week 1's phrase, and clears one of its words.
fn clear(team: Hotel, form: Str) -> BrowserTab {
  tab = team.tutor.open_tab("/phrases/{team.saved().phrases[0].id}")
  tab.click("Change the links")
  tab.type("Word for {form}", "")
  tab
}

const save = "Save the links of Вот ваш ключ"

test "the tutor is shown the week that new links would overfill, and may cancel or go ahead"
    with test_tabs {
  play(() => {
    team = two_full_weeks()
    (before, tab) = (team.saved(), clear(team, "ваш"))
    tab.type("Word for ключ", "ключик")
    tab.type("Meaning of ключ", "little key")
    tab.click(save)
    expect team.saved() == before
    expect tab.has_text(css("dialog"), "Week 2 would go from 3 to 4 new words.")

    tab.click(css("dialog button", text: "Cancel"))
    expect team.saved() == before and charted(team.admin.open_tab("/")) == [3, 3, 0, 0]
    expect tab.value("Word for ваш") == "" and tab.value("Word for ключ") == "ключик"
    expect tab.value("Meaning of ключ") == "little key"

    tab.click(save)
    tab.click("Save anyway")
    expect charted(team.admin.open_tab("/")) == [2, 4, 0, 0]
      and tab.has_text(css("tbody"), "little key")
  })
}

test "links that overfill nothing are saved at once" with test_tabs {
  play(() => {
    team = two_full_weeks()
    clear(team, "вот").click(save)
    expect charted(team.admin.open_tab("/")) == [2, 3, 0, 0]
  })
}

test "the tutor is warned if links would take the phrase's own week further over the limit"
    with test_tabs {
  play(() => {
    team = two_full_weeks()
    team.set(Settings { limit: 1, week_count: 4 })
    tab = clear(team, "вот")
    tab.click(save)
    tab.click("Change the links")
    tab.type("Word for вот", "вот")
    tab.press("tab")
    tab.click(save)
    expect tab.texts(css("dialog p")) == ["Week 1 would go from 2 to 3 new words."]
  })
}

test "if the overfilled week changes while the tutor is asked, they're asked again" with test_tabs {
  play(() => {
    team = two_full_weeks()
    tab = clear(team, "ваш")
    tab.click(save)
    expect tab.has_text(css("dialog"), "Week 2 would go from 3 to 4 new words.")
    team.bo.move(team.saved().phrases[1].id, 3)
    scenarios.wait(each(0s, 15s))  // The page may or may not have heard of that.

    tab.click("Save anyway")
    expect charted(team.admin.open_tab("/")) == [3, 0, 3, 0]
      and not tab.has_text(css("dialog"), "Week 2")
    expect tab.has_text(css("dialog"), "Week 3 would go from 3 to 4 new words.")
    tab.click("Save anyway")
    expect charted(team.admin.open_tab("/")) == [2, 0, 4, 0]
  })
}

test "the tutor is asked again if the overfilled week's count has changed, or it now fits"
    with test_tabs {
  play(() => {
    team = two_full_weeks()
    tab = clear(team, "ваш")
    tab.click(save)
    team.set(Settings { limit: 4, week_count: 4 })
    _ = team.placed(team.bo, "Ваш халат", 2)
    tab.click("Save anyway")
    expect tab.has_text(css("dialog"), "Week 2 would go from 4 to 5 new words.")

    team.set(Settings { limit: 5, week_count: 4 })
    tab.click("Save anyway")
    expect charted(team.admin.open_tab("/")) == [3, 4, 0, 0]
      and tab.has_text(css("dialog"), "overfill no week")
    tab.click("Save")
    expect charted(team.admin.open_tab("/")) == [2, 5, 0, 0]
  })
}

test "the tutor is shown every overfilled week, and going ahead can't undo an admin's links"
    with test_tabs {
  play(() => {
    team = two_full_weeks()
    _ = team.placed(team.bo, "Вот один, два, три", 3)
    tab = clear(team, "вот")
    tab.type("Word for ваш", "")
    tab.click(save)
    expect tab.texts(css("dialog p"))
      == ["Week 2 would go from 3 to 4 new words. Week 3 would go from 3 to 4 new words."]

    shown = team.saved().phrases[0]
    choices = [("вот", "вот"), ("ваш", "ваш"), ("ключ", "стол")].map(((form, spelling)) => Choice {
      form,
      spelling,
      meaning: none,
    })

    seen = Seen.of(Subject { id: shown.id, russian: shown.wording.russian, links: shown.links })
    expect team.admin.send(Server.linking.link(seen, choices)) is :saved
    admins = team.saved()
    scenarios.wait(each(0s, 15s))
    tab.click("Save anyway")
    expect team.saved() == admins and tab.has_text(css(".form-error"), "changed")
  })
}

test "the tutor is asked once, and the links are saved, whatever the network does" with test_tabs {
  play(() => {
    team = two_full_weeks()
    (tab, trouble) = (clear(team, "ваш"), each(0..3))
    for (button, expected) in [(save, [3, 3, 0, 0]), ("Save anyway", [2, 4, 0, 0])] {
      tab.set_network(match trouble {
        0 => :lost_request(1)
        1 => :lost_reply(1)
        else => :repeat(5s)
      })

      tab.click(button)
      scenarios.wait(45s)
      expect charted(team.admin.open_tab("/")) == expected
    }

    expect tab.count(css("dialog")) == 0 and tab.is_visible("Change the links")
  })
}

test "if the tutor goes ahead just as a head moves a phrase, one of them has to look again" {
  play(() => {
    team = two_full_weeks()
    id = team.placed(team.ann, "Вот один, два, три", 3)
    shown = team.saved()
    agreed = [Tally { week: 3, count_before: 3, count_after: 4 }]
    linking = link_call(shown, shown.phrases[0].id, [("вот", "")], agreed: agreed)
    moving = hotel.move_call(shown, id, 4)
    _ = simulate(only: [], () => tasks.map_index(2, i => {
      if i == 0 { team.tutor.post_call(linking) } else { team.ann.client.post_call(moving) }
    }))

    phrases = team.saved().phrases
    expect (phrases[0].links.size, phrases[2].week else 0) is (2, 3) | (3, 4)
  })
}
