// The rows that the server saves. A form shows the message that follows each `where`.
import json { Json }
import time
import server/store
import ../share/russian
import ../share/syllabus { Shift }

pub type UserName = Text
  where not it.is_blank() and it.char_count() <= 100, "Enter a name of up to 100 characters."

// ## Departments

pub type DepartmentName = Text
  where not it.is_blank() and it.char_count() <= 40, "Enter a name of up to 40 characters."

// The page has this many colors to tell departments apart by.
pub const color_count = 8

pub type Color = Int where 1 <= it <= color_count

pub data Department { name: DepartmentName, color: Color }

// ## Words and phrases

// No new spelling may have other foreign letters either, such as a Latin ë. That's left to
// rules.stet, so that a word that was saved with one can still be read.
pub type Spelling = Text
  where russian.has_cyrillic(it) and not russian.has_a_to_z(it) and it.char_count() <= 60,
    "Use only Cyrillic letters, up to 60 of them."

pub type RussianText = Text
  where russian.has_cyrillic(it) and it.char_count() <= 200,
    "Write the phrase in Cyrillic, in up to 200 characters."

pub type Meaning = Text
  where not it.is_blank() and it.char_count() <= 200, "Say what it means, in up to 200 characters."

pub type Note = Text where it.char_count() <= 300, "Keep the note to 300 characters."

// A word as a dictionary lists it.
pub data Word { spelling: Spelling, meaning: Meaning }

// What a department head writes.
pub data Wording { russian: RussianText, meaning: Meaning, note: Note = "" }

// The tutor's finding that a form in a phrase, such as полотенца, is a word, such as полотенце.
// `form` is saved as its `russian.form_key`.
pub data Link { form: Text, word_id: Text }

// `week` is none while the phrase is waiting. It can't be in a week until it has been linked, since
// the week's count would leave it out.
pub data Phrase {
  department_id: Text,
  wording: Wording,
  links: List<Link> = [],
  week: WeekNumber? = none,
} where week is none or not links.is_empty()

pub spec fn Phrase.has_word(self, id: Text) -> Bool {
  any link in @links { link.word_id == id }
}

// Each word is listed once, even if the phrase has several forms of it.
pub fn Phrase.word_ids(self) -> List<Text> {
  claim every id: Text { result.has(id) == @has_word(id) }
  claim result.all_distinct(id => id)

  var ids = List<Text>()
  for link in @links {
    if not ids.has(link.word_id) { ids.push(link.word_id) }
  }

  ids
}

// Nothing else would notice if Phrase lost its `where`, since `moves.place` tests for links too.
pub proof fn a_placed_phrase_is_linked(phrase: Phrase) {
  claim phrase.week is none or phrase.links.size > 0
}

// At version 1 a link's `form` was a `russian.key`, so one link stood for both все and всё.
data PhraseV1 {
  department_id: Text,
  wording: Wording,
  links: List<Link> = [],
  week: WeekNumber? = none,
} where week is none or not links.is_empty()

pub PhraseV1 is store.Row

pub Phrase is store.Row {
  version = 2

  fn upgrade(take old: PhraseV1) -> Phrase {
    // So every week keeps its count.
    claim result.week == old.week
    claim every id: Text {
      result.has_word(id) == any link in old.links { link.word_id == id }
    }

    forms = russian.forms(old.wording.russian)
    links = old.links.flat_map(link => links_for_each_form(link, forms))
    Phrase { department_id: old.department_id, wording: old.wording, links, week: old.week }
  }
}

// A link that fits none of the forms still counts, so it's kept.
fn links_for_each_form(link: Link, forms: [Text]) -> List<Link> {
  claim not result.is_empty() and every it in result { it.word_id == link.word_id }

  covered = forms.filter(form => russian.key(form) == link.form)
  if covered.is_empty() { return [link] }
  covered.map(form => Link { form: russian.form_key(form), word_id: link.word_id })
}

// ## The calendar

pub type WeekNumber = Int where 1 <= it <= 104, "A course has from 1 to 104 weeks."
pub type Limit = Int where 1 <= it <= 100, "Choose a limit from 1 to 100."

// `starts_on` is the day of the first lesson.
pub data Settings { limit: Limit = 10, week_count: WeekNumber = 8, starts_on: time.Date? = none }

// A week that has been taught, with the limit as it was then.
pub data Lesson { marked_at: Moment, limit: Limit }

// A move that was made. `handed_to` has the other weeks that it left to teach some of the words. If
// it was part of a proposal, `user_id` is the head who agreed for the phrase's department.
pub data PastMove {
  at: Moment,
  user_id: Text,
  russian: Text,
  from: Int?,
  to: Int?,
  handed_to: List<Int>,
  proposal_id: Text? = none,
}

// ## Proposals

pub type Reason = Text where it.char_count() <= 300, "Keep the reason to 300 characters."

// It keeps the phrase's Russian, which may be changed or deleted later. `from` or `to` is none for
// the waiting list.
pub data ProposedMove {
  key phrase_id: Text,
  department_id: Text,
  russian: Text,
  from: Int?,
  to: Int?,
}

// `shifts` has the changes of words that the head was shown.
pub data Agreement { department_id: Text, user_id: Text, shifts: List<Shift> }

// How a proposal closed. The last five happen by themselves.
pub type Ending =
  | made
  | withdrawn
  | declined(user_id: Text, department_id: Text)
  | phrase_moved(russian: Text)
  | phrase_deleted(russian: Text)
  | russian_changed(russian: Text)
  | week_taught(week: Int)
  | week_removed(week: Int)

pub data Closing { at: Moment, ending: Ending }

// `agreements` has each department's latest, which may not count now. `closing` is none while it's
// open.
pub data Proposal {
  sender_id: Text,
  sent_at: Moment,
  reason: Reason,
  moves: List<ProposedMove>,
  agreements: List<Agreement> = [],
  closing: Closing? = none,
}

// It takes the place of any that the department gave earlier.
pub fn Proposal.with_agreement(self, given: Agreement) -> Proposal {
  claim result == Proposal { ..self, agreements: result.agreements }
  claim every it: Agreement {
    result.agreements.has(it)
      == (it == given or (@agreements.has(it) and it.department_id != given.department_id))
  }

  var agreements = @agreements.filter(it => it.department_id != given.department_id)
  agreements.push(given)
  Proposal { ..self, agreements }
}

pub fn Proposal.closed(self, at: Moment, ending: Ending) -> Proposal {
  Proposal { ..self, closing: Closing { at, ending } }
}

pub fn Proposal.is_made(self) -> Bool { @closing?.ending == :made }

// The departments that have to agree, each once.
pub fn Proposal.department_ids(self) -> List<Text> {
  claim every id: Text {
    result.has(id) == any move in @moves { move.department_id == id }
  }

  Set.of(@moves.map(move => move.department_id)).keys()
}

// ## What the page is sent whole
// None of these has an owner or a secret in it.

pub Wording is Json
pub Link is Json
pub Settings is Json
pub Lesson is Json
pub ProposedMove is Json
