// The tutor corrects the vocabulary. Words are added to it as phrases are linked.
import calls { Edit, Seen }
import unicode
import server/backend { User }
import ../share/russian
import ./access
import ./course { Word }
import ./former_links
import ./rows
import ./state { State }

export mutation correct(user: User, edit db: State, id: Text, change: Edit<Word>) -> Word {
  saved = access.word_to_change(db, user, id)
  Word { spelling, meaning, .. } = change.over(course.shown_word(id, saved))
  if spelling != saved.spelling { check_letters(spelling, "spelling") }
  if unicode.trim(spelling) != unicode.trim(saved.spelling) { check_ends(spelling, "spelling") }
  if db.words.find(it => it.spelling, russian.key(spelling)) is some((other_id, _))
      and other_id != id {
    fail calls.invalid(
      "That word is already in the vocabulary. The two can be merged, with “Merge two words” on this screen.",
      field: "spelling",
    )
  }

  db.words.put(id, rows.Word { spelling, meaning })
  Word { id, spelling, meaning }
}

export mutation delete(user: User, edit db: State, seen: Seen<Word>) {
  id = seen.value.id
  seen.check_unchanged(course.shown_word(id, access.word_to_change(db, user, id)))
  if db.phrases.count_by(it => it.word, id) > 0 {
    fail calls.invalid("A phrase is linked to that word, so it can't be deleted.")
  }

  former_links.forget_word(edit db.former_links, id)
  db.words.remove(id)
}

pub fn check_letters(spelling: Str, field: Str) {
  if not russian.is_typeable(spelling) {
    fail calls.invalid(
      "That has a foreign letter or sign in it. Type it again in Russian.",
      field: field,
    )
  }
}

pub fn check_ends(spelling: Str, field: Str) {
  if not russian.has_clean_ends(spelling) {
    fail calls.invalid(
      "A word has to begin with a letter or a digit, and end with one or with a hint, as in «замок (дверной)».",
      field: field,
    )
  }
}
