// The tutor links each phrase to its vocabulary words.
import calls { Seen }
import unicode
import server/backend { Tx, User }
import ../share/russian
import ./access
import ./rows { Link, Meaning, Phrase, Spelling, Word }
import ./state { State }
import ./vocabulary

// What the tutor's choices depend on. If the phrase has been reworded or linked since, they're
// refused.
pub data Subject { id: Text, russian: Text, links: List<Link> }

// The word that one of the phrase's forms belongs to. `spelling` is none for a form that isn't to
// be counted, such as a name, and only a word that's new to the vocabulary needs a `meaning`.
pub data Choice { form: Text, spelling: Spelling?, meaning: Meaning? }

export mutation link(
  user: User,
  edit db: State,
  edit tx: Tx,
  seen: Seen<Subject>,
  choices: List<Choice>,
) {
  id = seen.value.id
  saved = access.phrase(db, user, id, :link)
  seen.check_unchanged(Subject { id, russian: saved.wording.russian, links: saved.links })
  if choices.map(choice => copy choice.form) != russian.forms(saved.wording.russian) {
    fail calls.invalid("Those aren't the words in this phrase.")
  }

  var links = List<Link>(), added = Set<Text>()
  for row, choice in choices {
    invariant every link in links { db.words.row(link.word_id) is not none }

    invariant every it: Text {
      (old db).words.row(it) is none or db.words.row(it) == (old db).words.row(it)
    }

    spelling = choice.spelling else continue
    field = "choices[{row}]"
    word_id = find_or_add(edit db.words, edit added, tx.new_id(), spelling, choice.meaning, field)
    links.push(Link { form: russian.form_key(choice.form), word_id })
  }

  if links.is_empty() { fail calls.invalid("Link at least one word.") }
  db.phrases.put(id, Phrase { ..saved, links })
}

// Returns the word's id. `added` has the ids of those that this form has added, and `field` is
// where it shows why one can't be.
fn find_or_add(
  edit words: state.Words,
  edit added: Set<Text>,
  new_id: Str,
  spelling: Spelling,
  meaning: Meaning?,
  field: Str,
) -> Text {
  claim if succeeds { words.row(result) is not none }
  claim every id: Text {
    (old words).row(id) is none or words.row(id) == (old words).row(id)
  }

  if words.find(it => it.spelling, russian.key(spelling)) is some((id, word)) {
    if added.has(id)
        and meaning is some(second)
        and unicode.trim(second) != unicode.trim(word.meaning) {
      fail calls.invalid(
        "A row above gives this word another meaning. To keep two words apart, add a hint in brackets.",
        field: "{field}.spelling",
      )
    }

    return id
  }

  vocabulary.check_letters(spelling, "{field}.spelling")
  given = meaning else fail calls.invalid("Say what this new word means.", field: "{field}.meaning")
  words.insert(new_id, Word { spelling, meaning: given })
  _ = added.add(new_id)
  new_id
}
