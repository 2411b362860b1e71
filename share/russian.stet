// Reading Russian text: where its words are, when two spellings are one word, and how it sounds.
import unicode

// A word, or the spaces and punctuation between two.
pub data Piece { text: Text, is_word: Bool }

// Splits a phrase so that the pieces join up to it again. A hyphen inside a word belongs to it, as
// in по-русски.
pub fn pieces(phrase: Str) -> List<Piece> {
  var letters = List<Char>(), found = List<Piece>()
  for letter in phrase.chars { letters.push(letter) }
  for at, letter in letters {
    follows_word = found.last()?.is_word == true
    is_word = if takes_no_space(letter) {
      follows_word
    } else if is_hyphen(letter) {
      follows_word and begins_a_word(letters[at + 1..])
    } else {
      unicode.is_word_char(letter)
    }

    if found.last()?.is_word != is_word { found.push(Piece { text: "", is_word }) }
    found[found.size - 1].text.push_char(letter)
  }

  found
}

// A stress mark, or something invisible such as a soft hyphen, neither begins a word nor ends one.
fn takes_no_space(letter: Char) -> Bool {
  unicode.mark_category(letter) is not none or unicode.is_default_ignorable(letter)
}

// Pasted text may have the typographer's hyphen or the non-breaking one, which look the same.
fn is_hyphen(letter: Char) -> Bool { letter is '-' | '\u{2010}' | '\u{2011}' }

fn begins_a_word(letters: [Char]) -> Bool {
  letters.first_where(it => not takes_no_space(it)) is some(first) and unicode.is_word_char(first)
}

// A word in lower case, with the keyboard's hyphen.
pub fn Piece.form(self) -> Text {
  var form = ""
  for letter in unicode.lower(@text).chars {
    form.push_char(if is_hyphen(letter) { '-' } else { letter })
  }

  form
}

// The words of a phrase in lower case, each once.
pub fn forms(phrase: Str) -> List<Text> {
  var seen = Set<Text>(), found = List<Text>()
  for piece in pieces(phrase) {
    if piece.is_word and seen.add(form_key(piece.form())) { found.push(piece.form()) }
  }

  found
}

// Two spellings have the same key if they differ only in case, spacing, stress marks or the dots on
// ё, all of which Russians write or leave out as they please. The vocabulary's unique index goes by
// this, so a course won't open if a change here gives two of its saved words the same key.
pub fn key(spelling: Str) -> Text { simplified(spelling, false) }

// The same, but it keeps the dots on ё, since a phrase may have both все and всё.
pub fn form_key(form: Str) -> Text { simplified(form, true) }

fn simplified(spelling: Str, keeps_yo: Bool) -> Text {
  var plain = ""
  for letter in unicode.nfd(unicode.lower(spelling)).chars {
    is_optional = match letter {
      '\u{300}' | '\u{301}' => true
      '\u{308}' => not (keeps_yo and plain.ends_with("е"))
      else => unicode.is_default_ignorable(letter)
    }

    if not is_optional { plain.push_char(letter) }
  }

  unicode.nfc(unicode.words(plain).join(" "))
}

// Two phrases have the same key if they have the same words in the same order.
pub fn phrase_key(phrase: Str) -> Text {
  pieces(phrase).filter(piece => piece.is_word).map(piece => form_key(piece.form())).join(" ")
}

// What's said in a phrase: its words, and the signs that change what they mean. A question often
// differs from its answer only by the question mark.
pub fn saying(phrase: Str) -> List<Text> {
  var said = List<Text>()
  for piece in pieces(phrase) {
    if piece.is_word {
      said.push(key(piece.form()))
    } else {
      for sign in piece.text.chars {
        if is_said(sign) { said.push("{sign}") }
      }
    }
  }

  said
}

fn is_said(sign: Char) -> Bool {
  sign is '?' | '%' or unicode.category(sign) is :currency_symbol | :math_symbol | :other_symbol
}

pub fn has_cyrillic(text: Str) -> Bool {
  for letter in text.chars {
    if letter is 'А'..='я' | 'Ё' | 'ё' { return true }
  }

  false
}

// Whether a Russian keyboard could type this, apart from what `key` ignores. Anything else may look
// like a Russian letter, and make a second word that nobody could tell from the first. People paste
// a Latin ë for ё, for instance, and a Greek ό to show stress.
pub fn is_typeable(spelling: Str) -> Bool {
  for letter in key(spelling).chars {
    if letter is not 'а'..='я' | '№' | ' '..='@' | '['..='`' | '{'..='~' { return false }
  }

  true
}

// Whether a spelling begins with a letter or a digit, and ends with one, stressed or not, or with a
// hint. Spaces at its ends don't count, and nor does anything invisible.
pub fn has_clean_ends(spelling: Str) -> Bool {
  trimmed = unicode.trim_where(spelling, it => it.is_space() or unicode.is_default_ignorable(it))
  var letters = List<Char>()
  for letter in trimmed.chars {
    if not unicode.is_default_ignorable(letter) { letters.push(letter) }
  }

  last = letters.last_where(it => not takes_no_space(it)) else return false
  is_letter_or_digit(letters[0]) and (is_letter_or_digit(last) or ends_with_hint(letters))
}

fn is_letter_or_digit(letter: Char) -> Bool {
  unicode.is_letter(letter) or unicode.is_digit(letter)
}

// A hint is whatever stands between a pair of round brackets.
fn ends_with_hint(letters: [Char]) -> Bool {
  if letters.last() != ')' { return false }
  var depth = 0
  for at, letter in reverse letters {
    if letter == ')' { depth += 1 }
    if letter == '(' { depth -= 1 }
    if depth == 0 {
      return letters[at..].any(it => it is not '(' | ')' and not it.is_space())
    }
  }

  false
}

// A ´ that's typed to show stress stands between two letters, and so cuts the word in two.
pub fn has_separate_stress(text: Str) -> Bool { text.contains("\u{b4}") }

pub fn has_a_to_z(text: Str) -> Bool { text.bytes.any(byte => byte is 'a'..='z' | 'A'..='Z') }

// Spells Russian in the Turkish alphabet, for staff who can't read Cyrillic yet. It goes letter by
// letter, so it doesn't show how stress changes a vowel.
pub fn in_turkish_letters(text: Str) -> Text {
  var spelled = "", previous: Char = ' '
  for letter in unicode.nfc(unicode.lower(text)).chars {
    if letter == 'е' and not is_consonant(previous) { spelled.add("y") }
    if turkish_for(letter) is some(turkish) {
      spelled.add(turkish)
    } else {
      spelled.push_char(letter)
    }

    previous = letter
  }

  spelled
}

fn is_consonant(letter: Char) -> Bool { "бвгджзйклмнпрстфхцчшщ".contains("{letter}") }

// These are for а to я, in the alphabet's order.
const turkish_letters: [Str] = [
  "a", "b", "v", "g", "d", "e", "j", "z", "i", "y", "k", "l", "m", "n", "o", "p", "r", "s", "t",
  "u", "f", "h", "ts", "ç", "ş", "şç", "", "ı", "", "e", "yu", "ya",
]

fn turkish_for(letter: Char) -> Str? {
  if letter == 'ё' { "yo" } else { turkish_letters.get(Int(letter) - Int('а')) }
}
