// The tutor merges two words, when one word has been entered twice.
import calls { Seen }
import server/backend { User }
import ../share/outlook
import ../share/syllabus { Tally }
import ./access
import ./course { Word }
import ./former_links
import ./rows { Link, Phrase }
import ./state { Phrases, State, Words, first_weeks, introduced, is_met_by, is_new_in }

// All that the tutor is shown before they confirm. `phrases` has those that are linked to `other`,
// and `tallies` the weeks whose count changes.
pub data Merge { kept: Word, other: Word, phrases: List<Relinked>, tallies: List<Tally> }

pub data Relinked { key id: Text, russian: Text, meaning: Text, department_id: Text, week: Int? }

// It makes the merge on a copy, so what's shown can't differ from what confirming would do.
export query preview(user: User, db: State, kept_id: Text, other_id: Text) -> Merge {
  access.check_tutor(user, "merge words")
  var tried = copy db

  // allow(lost-edit): This is a trial, which is never saved.
  merge(edit tried, kept_id, other_id)
}

export mutation confirm(user: User, edit db: State, seen: Seen<Merge>) {
  // What's saved is the whole merge, and it's just the one that the tutor's page sent.
  claim if succeeds {
    is_merged(old db, db, seen.value.kept.id, seen.value.other.id)
  }

  claim if succeeds { is_the_summary(seen.value, old db, db) }

  access.check_tutor(user, "merge words")
  made = merge(edit db, seen.value.kept.id, seen.value.other.id)

  // If this fails, the store discards the merge.
  seen.check_unchanged(
    made,
    "The course has just changed. Look at what this merge would do now, and then try again.",
  )
}

// Returns what it did.
fn merge(edit db: State, kept_id: Str, other_id: Str) -> Merge {
  claim succeeds
    == (kept_id != other_id
      and (old db).words.row(kept_id) is not none
      and (old db).words.row(other_id) is not none
      and not is_met_by((old db).phrases, other_id, (old db).lessons.size))
  claim if succeeds { result.kept.id == kept_id and result.other.id == other_id }
  claim if succeeds {
    is_merged(old db, db, kept_id, other_id) and is_the_summary(result, old db, db)
  }

  if kept_id == other_id { fail calls.invalid("A word can't be merged with itself.") }
  (kept, other) = (find(db, kept_id), find(db, other_id))
  if db.has_taught_word(other_id) {
    fail calls.forbidden(
      if db.has_taught_word(kept_id) {
        "Both words have been taught, so they can't be merged."
      } else {
        "«{other.spelling}» has been taught, so it has to be the one that's kept."
      }
    )
  }

  before = copy db.phrases
  db.words.remove(other_id)
  former_links.follow_merge(edit db.former_links, kept_id, other_id)
  phrases = relink(edit db.phrases, db.words, kept_id, other_id)
  Merge { kept, other, phrases, tallies: changed_counts(before, db.phrases) }
}

fn find(db: State, id: Str) -> Word {
  saved = db.words.get(id)
    else fail calls.not_found("One of these words has since been merged or deleted.")
  course.shown_word(id, saved)
}

// `words` is the vocabulary without the other word.
fn relink(edit phrases: Phrases, words: Words, kept_id: Str, other_id: Str) -> List<Relinked> {
  claim are_relinked(old phrases, phrases, kept_id, other_id)
  claim lists_its_phrases(result, old phrases, other_id)
  claim changes_only_its_phrases(old phrases, phrases, words, other_id)

  found = phrases.all_with_key(it => it.word, other_id).to_list()
  for done, (id, saved) in found {
    invariant every it: Text {
      if any at in 0..done { found[at].0 == it } {
        (old phrases).row(it) is some(was)
          and phrases.row(it) is some(now)
          and is_relinked(was, now, kept_id, other_id)
          and every link in now.links { words.row(link.word_id) is not none }
      } else {
        phrases.row(it) == (old phrases).row(it)
      }
    }

    links = saved.links.map(link => Link {
      form: link.form,
      word_id: if link.word_id == other_id { Text(kept_id) } else { link.word_id },
    })

    if links.any(link => not words.has(link.word_id)) { panic("a phrase's words exist") }
    phrases.put(id, Phrase { ..saved, links })
  }

  found.map(((id, saved)) => Relinked {
    id,
    russian: saved.wording.russian,
    meaning: saved.wording.meaning,
    department_id: saved.department_id,
    week: saved.week,
  })
}

fn changed_counts(before: Phrases, after: Phrases) -> List<Tally> {
  claim are_the_changed_counts(result, before, after)

  (was, now) = (first_weeks(before), first_weeks(after))
  proof state.the_counts_agree(was, before)
  proof state.the_counts_agree(now, after)
  outlook.changed_counts(was, now)
}

// ## The claims' terms

// The other word has gone, its forms are the kept one's, and nothing else has changed.
spec fn is_merged(before: State, after: State, kept_id: Text, other_id: Text) -> Bool {
  identical(after, State {
    ..before,
    phrases: after.phrases,
    words: after.words,
    former_links: after.former_links,
  })
    and kept_id != other_id
    and after.words.row(other_id) is none
    and after.words.differs_only_at(before.words, other_id)
    and are_relinked(before.phrases, after.phrases, kept_id, other_id)
    and changes_only_its_phrases(before.phrases, after.phrases, after.words, other_id)
    and former_links.have_followed(before.former_links, after.former_links, kept_id, other_id)
}

// The store's rule that a phrase's words exist rests on this.
spec fn changes_only_its_phrases(
  before: Phrases,
  after: Phrases,
  words: Words,
  other_id: Text,
) -> Bool {
  every id: Text {
    if before.row(id) is some(was) and was.has_word(other_id) {
      after.row(id) is some(now) and every link in now.links { words.row(link.word_id) is not none }
    } else {
      after.row(id) == before.row(id)
    }
  }
}

spec fn are_relinked(before: Phrases, after: Phrases, kept_id: Text, other_id: Text) -> Bool {
  every id: Text {
    if before.row(id) is some(was) {
      after.row(id) is some(now) and is_relinked(was, now, kept_id, other_id)
    } else {
      after.row(id) is none
    }
  }
}

spec fn is_relinked(was: Phrase, now: Phrase, kept_id: Text, other_id: Text) -> Bool {
  now.department_id == was.department_id
    and now.wording == was.wording
    and now.week == was.week
    and now.links.size == was.links.size
    and every at in 0..was.links.size {
      (link, word_id) = (was.links[at], now.links[at].word_id)
      now.links[at].form == link.form
        and if link.word_id == other_id { word_id == kept_id } else { word_id == link.word_id }
    }
}

// It has both words as they were saved, the phrases that are relinked and the counts that change.
spec fn is_the_summary(shown: Merge, before: State, after: State) -> Bool {
  is_as_saved(shown.kept, before)
    and is_as_saved(shown.other, before)
    and lists_its_phrases(shown.phrases, before.phrases, shown.other.id)
    and are_the_changed_counts(shown.tallies, before.phrases, after.phrases)
}

spec fn is_as_saved(word: Word, db: State) -> Bool {
  db.words.row(word.id) is some(saved)
    and saved.spelling == word.spelling
    and saved.meaning == word.meaning
}

spec fn lists_its_phrases(listed: [Relinked], phrases: Phrases, word_id: Text) -> Bool {
  are_saved = every it in listed {
    phrases.row(it.id) is some(saved)
      and saved.has_word(word_id)
      and it.russian == saved.wording.russian
      and it.meaning == saved.wording.meaning
      and it.department_id == saved.department_id
      and it.week == saved.week
  }

  are_saved and every id: Text {
    if phrases.row(id) is some(saved) and saved.has_word(word_id) {
      any it in listed { it.id == id }
    }
  }
}

spec fn are_the_changed_counts(listed: [Tally], before: Phrases, after: Phrases) -> Bool {
  every it: Tally {
    listed.has(it)
      == (it.count_before == introduced(before, it.week).size()
        and it.count_after == introduced(after, it.week).size()
        and it.count_before != it.count_after)
  }
}

// ## What a merge does to the weeks

// The two are one word, which staff meet as soon as they'd have met either. No other word shifts.
pub proof fn two_words_become_one(before: Phrases, after: Phrases, kept_id: Text, other_id: Text) {
  require kept_id != other_id and are_relinked(before, after, kept_id, other_id)
  claim every word: Text {
    every week: Int {
      is_met_by(after, word, week)
        == (word != other_id
          and (is_met_by(before, word, week)
            or (word == kept_id and is_met_by(before, other_id, week))))
    }
  }

  claim every first: Int {
    every second: Int {
      if is_new_in(after, kept_id, first)
          and (is_new_in(after, kept_id, second) or is_new_in(after, other_id, second)) {
        first == second
      }
    }
  }
}

// So a merge never overfills a week, and needs no warning that it would.
pub proof fn no_week_grows(
  before: Phrases,
  after: Phrases,
  kept_id: Text,
  other_id: Text,
  week: Int,
) {
  require kept_id != other_id and are_relinked(before, after, kept_id, other_id)
  claim introduced(after, week).size() <= introduced(before, week).size()

  two_words_become_one(before, after, kept_id, other_id)
  pigeonhole(
    introduced(after, week).keys(),
    word => if is_new_in(before, word, week) { word } else { other_id },
    introduced(before, week).keys(),
  )
}
