// The tutor merges two words, when one word has been entered twice.
import calls { Seen }
import server/backend { User }
import ../share/outlook { Outlook, Tally }
import ./access
import ./course { Word }
import ./rows { Link, Phrase }
import ./state { Phrases, State, first_weeks }

// All that the tutor is shown before they confirm. `phrases` has those that are linked to `other`,
// and `tallies` the weeks whose count changes.
pub data Merge { kept: Word, other: Word, phrases: List<Relinked>, tallies: List<Tally> }

pub data Relinked { key id: Text, russian: Text, meaning: Text, department_id: Text, week: Int? }

// It makes the merge on a copy, so what's shown can't differ from what confirming would do.
export query preview(user: User, db: State, kept_id: Text, other_id: Text) -> Merge {
  access.check_tutor(user, "merge words")
  var tried = copy db

  // allow(lost-edit): This is a trial, which is never saved.
  merge(edit tried, kept_id, other_id)
}

export mutation confirm(user: User, edit db: State, seen: Seen<Merge>) {
  access.check_tutor(user, "merge words")
  made = merge(edit db, seen.value.kept.id, seen.value.other.id)

  // If this fails, the store discards the merge.
  seen.check_unchanged(
    made,
    "The course has just changed. Look at what this merge would do now, and then try again.",
  )
}

// Returns what it did.
fn merge(edit db: State, kept_id: Str, other_id: Str) -> Merge {
  if kept_id == other_id { fail calls.invalid("A word can't be merged with itself.") }
  (kept, other) = (find(db, kept_id), find(db, other_id))
  if db.has_taught_word(other_id) {
    fail calls.forbidden(
      if db.has_taught_word(kept_id) {
        "Both words have been taught, so they can't be merged."
      } else {
        "«{other.spelling}» has been taught, so it has to be the one that's kept."
      }
    )
  }

  before = first_weeks(db.phrases)
  phrases = relink(edit db.phrases, kept_id, other_id)
  db.words.remove(other_id)
  tallies = Outlook(before, first_weeks(db.phrases), db.settings.limit).tallies
  Merge { kept, other, phrases, tallies: tallies.filter(it => it.count_before != it.count_after) }
}

fn find(db: State, id: Str) -> Word {
  saved = db.words.get(id)
    else fail calls.not_found("One of these words has since been merged or deleted.")
  course.shown_word(id, saved)
}

fn relink(edit phrases: Phrases, kept_id: Str, other_id: Str) -> List<Relinked> {
  found = phrases.all_with_key(it => it.word, other_id).to_list()
  for (id, saved) in found {
    links = saved.links.map(link => Link {
      form: link.form,
      word_id: if link.word_id == other_id { Text(kept_id) } else { link.word_id },
    })

    phrases.put(id, Phrase { ..saved, links })
  }

  found.map(((id, saved)) => Relinked {
    id,
    russian: saved.wording.russian,
    meaning: saved.wording.meaning,
    department_id: saved.department_id,
    week: saved.week,
  })
}
