// Helps the tutor to find the vocabulary word that a form belongs to. It only suggests, and knows
// no grammar, but learns from the links that have been made.
import unicode
import ../../share/russian
import ../../src/course { Word }
import ../../src/rows { Link }
import ./search

// `by_form` goes by `russian.form_key`, and the last two by `russian.key`.
pub type Dictionary {
  by_id: Map<Text, Word>,
  meanings: Map<Text, Text>,  // each word's as a `search.key`, by id
  by_form: Map<Text, Word>,
  by_spelling: Map<Text, Word>,
  by_dotless_form: Map<Text, Word>,
}

pub fn Dictionary.new(words: [Word], links: [Link]) -> Dictionary {
  by_id = Map.of(words, word => (word.id, word))
  var by_form = Map<Text, Word>()
  for link in links {
    if by_id.get(link.word_id) is some(word) { by_form[link.form] = word }
  }

  var by_dotless_form = Map<Text, Word>()
  for form, word in by_form { by_dotless_form[russian.key(form)] = word }
  by_spelling = Map.of(words, word => (russian.key(word.spelling), word))
  meanings = Map.of(words, word => (word.id, search.key(word.meaning)))
  Dictionary { by_id, meanings, by_form, by_spelling, by_dotless_form }
}

pub fn Dictionary.find(self, spelling: Str) -> Word? { @by_spelling.get(russian.key(spelling)) }

// The word that this form was linked to before, or else the form itself. `own` has the links that
// its phrase used to have, which come before any other phrase's. It's "" for a number or a foreign
// name. A form that's only partly Russian is offered too, and can't be saved as it is, so the tutor
// has to decide whether it counts.
pub fn Dictionary.guess(self, form: Str, own: [Link] = []) -> Text {
  (exact, dotless) = (russian.form_key(form), russian.key(form))
  linked = @word_of(own.first_where(it => it.form == exact))
    else @by_form.get(exact)
    else @word_of(own.first_where(it => russian.key(it.form) == dotless))
    else @by_dotless_form.get(dotless)
  if (linked else @find(form)) is some(word) { return word.spelling }
  if russian.has_cyrillic(form) { form } else { "" }
}

fn Dictionary.word_of(self, link: Link?) -> Word? { @by_id.get(try link?.word_id) }

// The words that this may be a form of, because they differ from it only in their endings.
pub fn Dictionary.similar(self, form: Str) -> List<Word> {
  key = russian.key(form)
  @matching(max_suggestions, (spelling, _) => share_a_stem(spelling, key))
}

// The words whose spelling begins with what was typed, or whose meaning has it.
pub fn Dictionary.search(self, typed: Str, limit: Int = max_suggestions) -> List<Word> {
  key = russian.key(typed)
  if key.is_empty() { return [] }
  wanted = search.key(typed)
  @matching(
    limit,
    (spelling, word) => spelling.starts_with(key)
      or @meanings.get(word.id)?.contains(wanted) == true,
  )
}

// The same, but a word that's typed in full comes first, so that longer ones can't crowd it out.
pub fn Dictionary.look_up(self, typed: Str, limit: Int) -> List<Word> {
  found = @search(typed, limit)
  exact = @find(typed) else return found
  [exact] + found.filter(word => word != exact)
}

const max_suggestions = 6

fn Dictionary.matching(self, limit: Int, is_match: fn(Text, Word) -> Bool) -> List<Word> {
  var found = List<Word>()
  for spelling, word in @by_spelling {
    if found.size < limit and is_match(spelling, word) { found.push(word) }
  }

  found
}

const min_stem = 3
const max_ending = 3

fn share_a_stem(first: Str, second: Str) -> Bool {
  stem = max(min_stem, max(first.char_count(), second.char_count()) - max_ending)
  unicode.first_graphemes(first, stem) == unicode.first_graphemes(second, stem)
}
