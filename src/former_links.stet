// The word that a form was last linked to in a phrase, while it has no link there. These are only
// suggestions for the tutor's form, so no week counts them and nothing depends on them.
import ./rows { Link }
import ./state { FormerLinks }

// Call this whenever a phrase's links go from `was` to `now`.
pub fn note_change(edit former: FormerLinks, phrase_id: Text, was: [Link], now: [Link]) {
  for link in was { former.put((phrase_id, link.form), link.word_id) }
  for link in now { former.remove((phrase_id, link.form)) }
}

pub fn follow_merge(edit former: FormerLinks, kept_id: Str, other_id: Str) {
  claim have_followed(old former, former, kept_id, other_id)

  found = former.all_with_key(it => it.word, other_id).keys()
  for done, key in found {
    invariant every it: (Text, Text) {
      if found[..done].has(it) {
        former.row(it) == kept_id
      } else {
        former.row(it) == (old former).row(it)
      }
    }

    former.put(key, kept_id)
  }
}

// Those that had the other word have the kept one, and the rest are as they were.
pub spec fn have_followed(
  before: FormerLinks,
  after: FormerLinks,
  kept_id: Text,
  other_id: Text,
) -> Bool {
  every key: (Text, Text) {
    if before.row(key) == other_id {
      after.row(key) == kept_id
    } else {
      after.row(key) == before.row(key)
    }
  }
}

pub fn forget_word(edit former: FormerLinks, word_id: Str) {
  for key in former.all_with_key(it => it.word, word_id).keys() { former.remove(key) }
}

pub fn forget_phrase(edit former: FormerLinks, phrase_id: Str) {
  for key in former.all().under(phrase_id).keys() { former.remove(key) }
}

pub fn by_phrase(former: FormerLinks) -> Map<Text, List<Link>> {
  var found = Map<Text, List<Link>>()
  for ((phrase_id, form), word_id) in former.all().to_list() {
    found.get_or_insert(phrase_id, []).push(Link { form, word_id })
  }

  found
}
