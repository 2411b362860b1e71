fn upgraded(text: RussianText, links: [(Str, Str)]) -> List<Text> {
  saved = PhraseV1 {
    department_id: "spa",
    wording: Wording { russian: text, meaning: "Some meaning" },
    links: links.map(((form, word_id)) => Link { form, word_id }),
  }

  Phrase.upgrade(saved).links.map(link => "{link.form} {link.word_id}")
}

test "an old link goes to each form that it stood for, and to no other" {
  expect upgraded("Ваш счёт", [("ваш", "1"), ("счет", "2")]) == ["ваш 1", "счёт 2"]
  expect upgraded("Всё, ВСЕ\u{301}, ещё", [("все", "1")]) == ["всё 1", "все 1"]
  expect upgraded("Ещё", []).is_empty()
}

test "a word that an older build cut in two keeps both its links" {
  expect upgraded("Поло\u{ad}тенце", [("поло", "1"), ("тенце", "2")]) == ["поло 1", "тенце 2"]
}
