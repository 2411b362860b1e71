// Reading Russian text: where its words are, when two spellings are one word, and how it sounds.
import unicode

// A word, or the spaces and punctuation between two.
pub data Piece { text: Text, is_word: Bool }

// Splits a phrase so that the pieces join up to it again. A hyphen inside a word belongs to it, as
// in по-русски.
pub fn pieces(phrase: Str) -> List<Piece> {
  var letters = List<Char>(), found = List<Piece>()
  for letter in phrase.chars { letters.push(letter) }
  for at, letter in letters {
    is_inner_hyphen = letter == '-'
      and 0 < at < letters.size - 1
      and is_in_word(letters[at - 1])
      and is_in_word(letters[at + 1])
    is_word = is_in_word(letter) or is_inner_hyphen
    if found.last()?.is_word != is_word { found.push(Piece { text: "", is_word }) }
    found[found.size - 1].text.push_char(letter)
  }

  found
}

fn is_in_word(letter: Char) -> Bool { unicode.is_word_char(letter) and letter != '_' }

// The words of a phrase in lower case, each once.
pub fn forms(phrase: Str) -> List<Text> {
  var seen = Set<Text>(), found = List<Text>()
  for piece in pieces(phrase) {
    if piece.is_word and seen.add(key(piece.text)) { found.push(unicode.lower(piece.text)) }
  }

  found
}

// Two spellings have the same key if they differ only in case, spacing, stress marks or the dots on
// ё, all of which Russians write or leave out as they please.
pub fn key(spelling: Str) -> Text {
  var plain = ""
  for letter in unicode.nfd(unicode.lower(spelling)).chars {
    is_optional =
      letter is '\u{300}' | '\u{301}' | '\u{308}' or unicode.is_default_ignorable(letter)
    if not is_optional { plain.push_char(letter) }
  }

  unicode.nfc(unicode.words(plain).join(" "))
}

// Two phrases have the same key if they have the same words in the same order.
pub fn phrase_key(phrase: Str) -> Text {
  pieces(phrase).filter(piece => piece.is_word).map(piece => key(piece.text)).join(" ")
}

pub fn has_cyrillic(text: Str) -> Bool {
  for letter in text.chars {
    if letter is 'А'..='я' | 'Ё' | 'ё' { return true }
  }

  false
}

// A Latin c or o looks like the Cyrillic one, and would make a second word that nobody could tell
// from the first. So would the ë that people paste for ё, or the ó that they use to show stress.
pub fn has_latin(text: Str) -> Bool {
  for letter in text.chars {
    if unicode.script(letter) is :latin { return true }
  }

  false
}

pub fn has_a_to_z(text: Str) -> Bool { text.bytes.any(byte => byte is 'a'..='z' | 'A'..='Z') }

// Spells Russian in the Turkish alphabet, for staff who can't read Cyrillic yet. It goes letter by
// letter, so it doesn't show how stress changes a vowel.
pub fn in_turkish_letters(text: Str) -> Text {
  var spelled = "", previous: Char = ' '
  for letter in unicode.nfc(unicode.lower(text)).chars {
    if letter == 'е' and not is_consonant(previous) { spelled.add("y") }
    if turkish_for(letter) is some(turkish) {
      spelled.add(turkish)
    } else {
      spelled.push_char(letter)
    }

    previous = letter
  }

  spelled
}

fn is_consonant(letter: Char) -> Bool { "бвгджзйклмнпрстфхцчшщ".contains("{letter}") }

// These are for а to я, in the alphabet's order.
const turkish_letters: [Str] = [
  "a", "b", "v", "g", "d", "e", "j", "z", "i", "y", "k", "l", "m", "n", "o", "p", "r", "s", "t",
  "u", "f", "h", "ts", "ç", "ş", "şç", "", "ı", "", "e", "yu", "ya",
]

fn turkish_for(letter: Char) -> Str? {
  if letter == 'ё' { "yo" } else { turkish_letters.get(Int(letter) - Int('а')) }
}
