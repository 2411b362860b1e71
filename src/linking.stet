// The tutor links each phrase to its vocabulary words.
import calls { Seen }
import unicode
import server/backend { Tx, User }
import ../share/refusals
import ../share/russian
import ../share/sets
import ../share/syllabus { Tally }
import ./access
import ./former_links
import ./rows { Link, Meaning, Phrase, Spelling, Word }
import ./state { State, first_weeks, introduced }
import ./vocabulary

// What the tutor's choices depend on. If the phrase has been reworded or linked since, they're
// refused.
pub data Subject { id: Text, russian: Text, links: List<Link> }

// The word that one of the phrase's forms belongs to. `spelling` is none for a form that isn't to
// be counted, such as a name, and only a word that's new to the vocabulary needs a `meaning`.
pub data Choice { form: Text, spelling: Spelling?, meaning: Meaning? }

// Links aren't saved until the tutor has agreed to just the weeks that they would overfill.
pub type Outcome = saved | unsaved(overfills: List<Tally>)

export mutation link(
  user: User,
  edit db: State,
  edit tx: Tx,
  seen: Seen<Subject>,
  choices: List<Choice>,
  agreed: List<Tally> = [],
) -> Outcome {
  // Whatever is saved overfills just the weeks that were agreed to, by just that much.
  claim if succeeds and not tx.saves_nothing() { are_the_overfills(agreed, old db, db) }

  // Otherwise the page is told what saving would do.
  claim if succeeds and result is :unsaved(listed) {
    tx.saves_nothing() and listed != agreed and are_the_overfills(listed, old db, db)
  }

  // Each form that's counted is linked to a word with the meaning that the tutor gave it, if any.
  claim if succeeds {
    db.phrases.row(seen.value.id) is some(now)
      and every choice in choices { is_as_meant(choice, now.links, db.words) }
  }

  id = seen.value.id
  saved = access.phrase(db, user, id, :link)
  seen.check_unchanged(Subject { id, russian: saved.wording.russian, links: saved.links })
  if choices.map(choice => copy choice.form) != russian.forms(saved.wording.russian) {
    fail calls.invalid("Those aren't the words in this phrase.")
  }

  var links = List<Link>(), added = Set<Text>()
  for row, choice in choices {
    invariant every link in links { db.words.row(link.word_id) is not none }

    invariant every it: Text {
      (old db).words.row(it) is none or db.words.row(it) == (old db).words.row(it)
    }

    invariant every it in choices[..row] { is_as_meant(it, links, db.words) }

    spelling = choice.spelling else continue
    field = "choices[{row}]"
    word_id = find_or_add(edit db.words, edit added, tx.new_id(), spelling, choice.meaning, field)
    links.push(Link { form: russian.form_key(choice.form), word_id })
  }

  if links.is_empty() { fail calls.invalid("Link at least one word.") }
  former_links.note_change(edit db.former_links, id, saved.links, links)
  overfills = put_links(edit db, id, saved, links)
  if overfills == agreed { return :saved }
  tx.dry_run()  // This discards the links and the new words.
  :unsaved(overfills)
}

spec fn is_as_meant(choice: Choice, links: [Link], words: state.Words) -> Bool {
  choice.spelling is none or any link in links {
    link.form == russian.form_key(choice.form)
      and words.row(link.word_id) is some(word)
      and has_meaning(word, choice.meaning)
  }
}

spec fn has_meaning(word: Word, given: Meaning?) -> Bool {
  if given is some(meaning) { unicode.trim(word.meaning) == unicode.trim(meaning) } else { true }
}

// Whether these are just the weeks that the change overfills, with their counts.
spec fn are_the_overfills(listed: [Tally], before: State, after: State) -> Bool {
  every it: Tally {
    listed.has(it)
      == (it.count_before == introduced(before.phrases, it.week).size()
        and it.count_after == introduced(after.phrases, it.week).size()
        and it.count_after > max(after.settings.limit, it.count_before))
  }
}

fn put_links(edit db: State, id: Str, saved: Phrase, links: List<Link>) -> List<Tally> {
  proved require db.phrases.row(id) == saved
  claim are_the_overfills(result, old db, db)

  // Most linking is of waiting phrases, which no week counts.
  if saved.week is none {
    db.phrases.put(id, Phrase { ..saved, links })
    prove every week: Int {
      introduced(db.phrases, week).size() <= introduced((old db).phrases, week).size()
    } by {
      sets.compare_sizes(introduced(db.phrases, week), introduced((old db).phrases, week))
    }

    return []
  }

  before = first_weeks(db.phrases)
  db.phrases.put(id, Phrase { ..saved, links })
  after = first_weeks(db.phrases)
  proof state.the_counts_agree(before, (old db).phrases)
  proof state.the_counts_agree(after, db.phrases)
  syllabus.overfills(before, after, db.settings.limit)
}

// Returns the word's id. `added` has the ids of those that this form has added, and `field` is
// where it shows why one can't be.
fn find_or_add(
  edit words: state.Words,
  edit added: Set<Text>,
  new_id: Str,
  spelling: Spelling,
  meaning: Meaning?,
  field: Str,
) -> Text {
  claim if succeeds {
    words.row(result) is some(word) and has_meaning(word, meaning)
  }

  claim every id: Text {
    (old words).row(id) is none or words.row(id) == (old words).row(id)
  }

  if words.find(it => it.spelling, russian.key(spelling)) is some((id, word)) {
    if meaning is some(second) and unicode.trim(second) != unicode.trim(word.meaning) {
      fail other_meaning(word, added.has(id), "{field}.spelling")
    }

    return id
  }

  vocabulary.check_letters(spelling, "{field}.spelling")
  vocabulary.check_ends(spelling, "{field}.spelling")
  given = meaning else fail calls.invalid("Say what this new word means.", field: "{field}.meaning")
  words.insert(new_id, Word { spelling, meaning: given })
  _ = added.add(new_id)
  new_id
}

fn other_meaning(word: Word, is_from_this_form: Bool, field: Str) -> calls.CallError {
  advice = "To keep two words apart, add a hint in brackets."
  if is_from_this_form {
    return calls.invalid("A row above gives this word another meaning. {advice}", field: field)
  }

  news = "«{unicode.trim(word.spelling)}» is already in the vocabulary, as “{unicode.trim(word.meaning)}”."
  calls.invalid("{news} {advice} Or save again, to take that word as it is.", field: field)
    .with_code(refusals.other_meaning)
}
