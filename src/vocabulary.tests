import test_tabs { css }
import server/scenarios
import ./hotel { Hotel, correct_call }
import ./linking { Choice, Subject }
import ./main { play }
import ./phrases

with scenarios

test "only the tutor changes a word, and not once it has been taught" {
  play(() => {
    team = Hotel.with_plan()
    team.teach(1)
    attempts = [
      (team.bo.client, "халат", "Only the tutor can change the vocabulary."),
      (team.tutor, "ключ", "That word has been taught, so it can't be changed."),
    ]

    for (client, spelling, refusal) in attempts {
      word = team.word(spelling)
      expect client.send(correct_call(word, it => { it.meaning = "Something else" })) fails e
        and e.message == refusal
      expect client.send(Server.vocabulary.delete(Seen.of(word))) fails e and e.message == refusal
    }
  })
}

test "an accented Latin letter can't put a word in the vocabulary twice" {
  play(() => {
    team = Hotel()
    _ = team.linked(team.ann, "Ваш счёт, ваш номер")
    (your, refusal) =
      (team.word("ваш"), "That has a foreign letter or sign in it. Type it again in Russian.")
    for spelling in ["сч\u{eb}т", "н\u{f3}мер"] {
      expect team.linked(team.bo, spelling) fails e and e.message == refusal
      expect team.tutor.send(correct_call(your, it => { it.spelling = spelling })) fails e
        and e.message == refusal
    }

    expect team.saved().words.size == 3
  })
}

test "a Greek letter, another language's Cyrillic or a dash can't put a word in the vocabulary twice" {
  play(() => {
    team = Hotel()
    _ = team.linked(team.ann, "Ваш номер по-русски")
    (words, id) = (team.saved().words, team.bo.add("Да"))
    seen = Seen.of(Subject { id, russian: "Да", links: [] })
    for spelling in ["н\u{3cc}мер", "но\u{4cd}ер", "по\u{2011}русски", "по\u{2013}русски"] {
      linking = Server.linking.link(seen, [Choice { form: "да", spelling, meaning: "Again" }])
      expect team.tutor.send(linking) fails e and e.field == "choices[0].spelling"
      expect team.tutor.send(correct_call(words[0], it => { it.spelling = spelling })) fails e
        and e.field == "spelling"
    }

    expect team.saved().words == words
  })
}

const keyboard = "абвгдеёжзийклмнопрстуфхцчшщъыьэюя 0123456789!\"#№$%&'()*+,-./:;<=>?@[\\]^_`\{|}~"

// Then two words of the vocabulary differ by something that the tutor can see, and type.
test "whatever character a new spelling has, it's a word that a Russian keyboard can type" {
  set_time_limit(3m)
  var typeable = Set.of([russian.key("номер")])
  for letter in keyboard.chars {
    expect check_letters("но{letter}мер", "spelling") succeeds
    _ = typeable.add(russian.key("но{letter}мер"))
  }

  for code in 0..=0x10ffff {
    spelling = "но{Char.of(code) else continue}мер"
    if check_letters(spelling, "spelling") succeeds { expect typeable.has(russian.key(spelling)) }
  }
}

test "whatever character is put at an end of a word, it's a letter or a digit, or it's that word" {
  set_time_limit(3m)
  letters = keyboard.cut('!').0.replace(" ", "")
  for code in 0..=0x10ffff {
    sign = Char.of(code) else continue
    is_letter = letters.contains(russian.key("{sign}"))
    for spelling in ["{sign}ключ", "ключ{sign}"] {
      if russian.has_clean_ends(spelling) and russian.is_typeable(spelling) {
        expect is_letter or russian.key(spelling) == "ключ"
      }
    }
  }
}

test "a word that a phrase uses can't be deleted" {
  play(() => {
    team = Hotel.with_plan()
    expect team.tutor.send(Server.vocabulary.delete(Seen.of(team.word("счёт")))) fails e
      and e.message == "A phrase is linked to that word, so it can't be deleted."
  })
}

test "the vocabulary shows each word's first week, who brings it and how many phrases have it"
    with test_tabs {
  play(() => {
    tab = Hotel.with_plan().ann.client.open_tab("/words")
    expect not tab.is_visible("Correct халат")
    expect tab.texts(css("tbody tr")) == [
      "вот vot vot Front Office Week 1 2",
      "ваш vaş vaş Front Office Housekeeping Week 1 5",
      "ключ klyuç klyuç Front Office Week 1 3",
      "номер nomer nomer Housekeeping Week 1 2",
      "халат halat halat Housekeeping Week 2 2",
      "готов gotov gotov Housekeeping Week 2 3",
      "счёт sçyot sçyot In no week 1",
      "спасибо spasibo spasibo In no week 1",
    ]
  })
}

test "the tutor isn't offered a taught word to correct" with test_tabs {
  play(() => {
    team = Hotel.with_plan()
    team.teach(1)
    tab = team.tutor.open_tab("/words")
    expect tab.is_visible("Correct халат") and not tab.is_visible("Correct ключ")
  })
}

test "the tutor corrects a word, but not into another, and deletes it once it's unused"
    with test_tabs {
  play(() => {
    team = Hotel()
    id = team.linked(team.ann, "Ваш щёт")
    tab = team.tutor.open_tab("/words")
    tab.click("Correct щёт")
    tab.type("Spelling", "ВАШ")
    tab.click("Save")
    expect tab.has_text(css("dialog"), "That word is already in the vocabulary.")
      and not tab.is_visible("Delete")
    tab.type("Spelling", "счёт")
    tab.click("Save")

    team.ann.client.send(Server.phrases.delete(Seen.of(hotel.seen_by(team.ann.client, id))))
    tab.reload()
    tab.click("Correct счёт")
    tab.click("Delete")
    expect tab.texts(css("tbody [lang=ru]")) == ["ваш"]
  })
}
