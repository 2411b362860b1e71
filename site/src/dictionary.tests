test "the tutor's form begins by counting whatever has a Russian letter, and nothing else" (
  before: Text,
  after: Text,
) {
  known = Dictionary([], [])
  form = "{before}{each("с", "ё", "я")}{after}"
  expect known.guess(form) == form
  expect known.guess(each("12", "wi-fi", "günaydın")) == ""
}

test "a form is guessed from a link with the same е or ё, or else from one with the other" {
  words = ["все", "всё (целиком)", "зелёный"].map(it => Word { id: it, spelling: it, meaning: "?" })
  links = [("все", "все"), ("всё", "всё (целиком)"), ("зелёного", "зелёный")]
  known = Dictionary(words, links.map(((form, word_id)) => Link { form, word_id }))
  expect known.guess("все") == "все" and known.guess("всё") == "всё (целиком)"
  expect known.guess("зеленого") == "зелёный"
}

test "a phrase's own former link comes before another's, unless only the other's has its е or ё" {
  words = ["свой", "чужой"].map(it => Word { id: it, spelling: it, meaning: "?" })
  known = Dictionary(words, [Link { form: "всё", word_id: "чужой" }])
  (plain, dotted) =
    ([Link { form: "все", word_id: "свой" }], [Link { form: "всё", word_id: "свой" }])
  expect known.guess(each("всё", "всё\u{301}", "все"), own: dotted) == "свой"
  expect known.guess("всё", own: plain) == "чужой"
}

test "a word that's typed in full is found first, however many older ones begin with it" {
  words = ["пока", "после", "пол", "по"].map(it => Word { id: it, spelling: it, meaning: "?" })
  known = Dictionary(words, [])
  expect known.look_up("По", 2).map(it => it.id) == ["по", "пока", "после"]
  expect known.look_up("пол", 2).map(it => it.id) == ["пол"]
  expect known.look_up("?", 9) == words and known.look_up(" ", 9).is_empty()
}
