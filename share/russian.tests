expect forms("Да, да! Вы говорите по-русски?") == ["да", "вы", "говорите", "по-русски"]
expect forms("Завтрак - с 7 до ___.") == ["завтрак", "с", "7", "до"]
expect forms("Спаси\u{301}бо") == ["спаси\u{301}бо"]
expect forms("?!").is_empty()

test "a phrase's pieces join up to it again" (phrase: Text) {
  expect pieces(phrase).map(piece => copy piece.text).join("") == phrase
}

// Every character that Unicode calls invisible, apart from the long run of tags at its end.
fn invisibles() -> List<Char> {
  var found = List<Char>()
  for code in 0..0xe0002 {
    if Char.of(code) is some(it) and unicode.is_default_ignorable(it) { found.push(it) }
  }

  found
}

test "a phrase has the words that a reader sees, whatever is hidden in it" {
  hyphen = each("-", "\u{2010}", "\u{2011}")
  letters = ["Я", " ", "п", "о", hyphen, "р", "у", "\u{301}", "с", " ", hyphen, " ", "❤", "7"]
  for hidden in invisibles() {
    for at in 0..=letters.size {
      phrase = "{letters[..at].join("")}{hidden}{letters[at..].join("")}"
      expect forms(phrase).map(key) == ["я", "по-рус", "7"]
      expect phrase_key(phrase) == "я по-рус 7"
    }
  }
}

// Each of these differs from another by just a mark on one letter.
const near_words: [Str] = ["все", "всё", "еще", "ещё", "ёще", "мои", "мой"]

type Style = plain | capitals | decomposed | stressed
data Written { word: Int where 0 <= it <= 6, style: Style }

fn Written.text(self) -> Text {
  word = near_words[@word]
  match @style {
    :plain => word
    :capitals => unicode.upper(word)
    :decomposed => unicode.nfd(word)
    :stressed => "{word}\u{301}"
  }
}

fn phrase_of(words: [Written]) -> Text { words.map(it => it.text()).join(", ") }

test "a phrase has a form for each of its words, whatever their case and stress" (
  words: List<Written>,
) {
  var seen = Set<Int>(), expected = List<Text>()
  for it in words {
    if seen.add(it.word) { expected.push(unicode.lower(it.text())) }
  }

  expect forms(phrase_of(words)) == expected
}

test "a phrase's words change just if one becomes another word" (
  before: List<Written>,
  was: Written,
  now: Written,
) {
  expect (phrase_key(phrase_of(before + [was])) == phrase_key(phrase_of(before + [now])))
    == (was.word == now.word)
}

test "case, spacing, stress marks and the dots on ё don't make another word" {
  expect key(each("счёт", "СЧЕТ", " Сче\u{308}т\u{a0}", "сче\u{301}т", "сч\u{ad}ет")) == "счет"
  expect key("до  свидания") == "до свидания"
}

test "й is a letter of its own" {
  expect key("мой") != key("мои")
  expect key("мои\u{306}") == key("мой")
}

expect form_key(each("ВСЁ", "всё\u{301}", "все\u{301}\u{308}")) == "всё"
expect form_key("günaydın") == key("günaydın")

expect phrase_key("Ваш счёт, пожалуйста.") == phrase_key("ваш счёт пожалуйста!")
expect phrase_key("Ваш счёт") != phrase_key("Ваш ключ")

expect has_cyrillic("Пароль Wi-Fi") and not has_cyrillic("Günaydın")
expect not is_typeable("cчёт") and is_typeable("счёт")
expect not is_typeable(each("сч\u{eb}т", "н\u{f3}мер")) and is_typeable("но\u{301}мер (2)")

expect has_clean_ends(
  each("я", " ключ\u{a0}", "ключ\u{ad} ", "\u{200b}ключ", "т.е", "мои\u{306}", "2 ключа")
)

expect has_clean_ends(each("ключ(2)", "ключ (мн.) ", "ключ (гаечный (большой))", "ключ (а) (б)"))

expect not has_clean_ends(
  each("", " ", "\u{301}ключ", "ключ.\u{301}", "ключ \u{301}", "ключ. \u{ad}")
)

expect not has_clean_ends(
  each("(ключ)", "ключ ()", "ключ ( )", "ключ (а))", "ключ (а) б)", "ключ (а).")
)

expect in_turkish_letters("Добрый день!") == "dobrıy den!"
expect in_turkish_letters("Ещё чаю, пожалуйста") == "yeşçyo çayu, pojaluysta"
expect in_turkish_letters("Приятного отъезда, 12") == "priyatnogo otyezda, 12"
