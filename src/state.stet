// What the server saves. rows.stet has the rows' types, and rules.stet what every change must obey.
part lapsing
part proposal_rules
part rules

import unicode
import server/members
import server/saved_state
import server/store
import ../share/calendar { Calendar }
import ../share/outlook { Outlook }
import ../share/russian
import ../share/sets
import ../share/syllabus { Placement, Shift }
import ./roles { Role }
import ./rows {
  Agreement, Closing, Department, Ending, Lesson, Link, PastMove, Phrase, Proposal, ProposedMove,
  Settings, UserName, Word,
}

pub type Phrases = store.Table<Text, Phrase, store.InMemory, PhraseIndexes>
pub type Words = store.Table<Text, Word, store.InMemory, WordIndexes>
pub type FormerLinks = store.Table<(Text, Text), Text, store.InMemory, FormerLinkIndexes>
pub type Proposals = store.Table<Text, Proposal, store.InMemory, ProposalIndexes>

// The course is shared, so everyone who is signed in may see all of these rows.
pub type State {
  // By user id. Show these to others, and not email addresses.
  pub names: store.Table<Text, UserName> = store.Table(),
  pub departments: store.Table<Text, Department> = store.Table(),
  pub heads: store.Table<Text, Text> = store.Table(),  // each head's department, by user id
  pub phrases: Phrases = store.Table(),
  pub words: Words = store.Table(),
  pub former_links: FormerLinks = store.Table(),  // a word's id, by phrase id and form
  pub history: store.Table<Text, PastMove> = store.Table(),
  pub proposals: Proposals = store.Table(),
  pub settings: Settings = Settings {},

  // The taught weeks, from week 1 on. A list can't have a gap, so weeks are taught in order.
  pub lessons: List<Lesson> = [],
}

pub State is store.Tables

pub data PhraseIndexes {
  department: store.Index<Text>,
  word: store.Index<Text>,
  week: store.Index<Int>,
}

pub PhraseIndexes is store.Indexes<Text, Phrase> {
  fn add_keys(edit self, _id: Text, phrase: Phrase) {
    // The rules and the mutations both trust these to find what a phrase depends on.
    claim every id: Text {
      @department.has(id) == ((old @department).has(id) or id == phrase.department_id)
    }

    claim every id: Text {
      @word.has(id) == ((old @word).has(id) or phrase.has_word(id))
    }

    claim every number: Int {
      @week.has(number) == ((old @week).has(number) or phrase.week == number)
    }

    @department.add(phrase.department_id)
    for word_id in phrase.word_ids() { @word.add(word_id) }
    if phrase.week is some(number) { @week.add(number) }
  }
}

pub data WordIndexes { spelling: store.Index<Text> }

pub WordIndexes is store.Indexes<Text, Word> {
  // A word that was in the vocabulary twice would be new twice.
  fn add_keys(edit self, _id: Text, word: Word) { @spelling.add_unique(russian.key(word.spelling)) }
}

pub data FormerLinkIndexes { word: store.Index<Text> }

pub FormerLinkIndexes is store.Indexes<(Text, Text), Text> {
  fn add_keys(edit self, _key: (Text, Text), word_id: Text) {
    claim every id: Text { @word.has(id) == ((old @word).has(id) or id == word_id) }

    @word.add(word_id)
  }
}

pub data ProposalIndexes { open: store.Index<Moment> }

pub ProposalIndexes is store.Indexes<Text, Proposal> {
  fn add_keys(edit self, _id: Text, proposal: Proposal) {
    if proposal.closing is none { @open.add(proposal.sent_at) }
  }
}

pub const database = saved_state.Database<State>.new()

// Users sign in with an email address that they've shown is theirs. Their session is in a cookie.
pub const store_options: saved_state.Options = saved_state.Options {
  members: members.Options {
    token_transport: :cookie,
    names: :confirmed_emails,
    // So that an admin who leaves can be removed by another.
    top_role: Role.admin.rank,
  },
}

pub fn State.calendar(self) -> Calendar {
  Calendar { week_count: @settings.week_count, taught_count: @lessons.size }
}

// `week` is none for a phrase that's waiting.
pub fn State.is_taught(self, week: Int?) -> Bool {
  // The rules and the mutations both call this, so only this claim would notice a slip in it.
  claim if week is some(number) {
    number < 1 or result == (@lessons.get(number - 1) is not none)
  } else {
    not result
  }

  week is some(number) and number <= @lessons.size
}

pub fn State.has_taught_word(self, id: Str) -> Bool {
  claim result == is_met_by(@phrases, id, @lessons.size)

  first_weeks(@phrases).get(id) is some(week) and @is_taught(week)
}

pub fn State.new_word_count(self, week: Int) -> Int {
  claim result == introduced(@phrases, week).size()

  firsts = first_weeks(@phrases)
  proof the_counts_agree(firsts, @phrases)
  syllabus.count_in(firsts, week)
}

// The last week that has a phrase, or 0 if none does.
pub fn State.last_used_week(self) -> Int {
  claim every id: Text { (@phrases.row(id)?.week else 0) <= result }
  claim result == 0 or any id: Text { @phrases.row(id)?.week == result }

  placements(@phrases).map(placed => placed.week).max() else 0
}

// Oldest first, with their ids.
pub fn State.open_proposals(self) -> List<(Text, Proposal)> {
  claim every (id, proposal) in result {
    @proposals.row(id) == proposal and proposal.closing is none
  }

  claim every id: Text {
    if @proposals.row(id) is some(proposal) and proposal.closing is none {
      any it in result { it.0 == id }
    }
  }

  @proposals.all_by(it => it.open).to_list()
}

// The head whose agreement counts for a department, while the proposal's moves would make `shifts`.
pub fn State.agreeing_head(self, proposal: Proposal, department_id: Str, shifts: [Shift]) -> Text? {
  claim (result is not none)
    == any it in proposal.agreements { counts(self, it, department_id, shifts) }
  claim if result is some(user_id) {
    any it in proposal.agreements {
      it.user_id == user_id and counts(self, it, department_id, shifts)
    }
  }

  proposal.agreements.first_where(it => {
    it.department_id == department_id
      and @heads.get(it.user_id) == department_id
      and outlook.are_same(it.shifts, shifts)
  })?.user_id
}

spec fn counts(db: State, agreement: Agreement, department_id: Str, shifts: [Shift]) -> Bool {
  agreement.department_id == department_id
    and db.heads.row(agreement.user_id) == department_id
    and every shift: Shift { agreement.shifts.has(shift) == shifts.has(shift) }
}

pub fn first_weeks(phrases: Phrases) -> syllabus.FirstWeeks {
  claim every word: Text {
    every week: Int {
      syllabus.is_known_by(result, word, week) == is_met_by(phrases, word, week)
    }
  }

  claim every word: Text {
    every week: Int { (result.get(word) == week) == is_new_in(phrases, word, week) }
  }

  syllabus.first_weeks(placements(phrases))
}

// What a change from one set of phrases to another does. `firsts` has the first weeks in `before`.
pub fn outlook_between(
  firsts: syllabus.FirstWeeks,
  before: Phrases,
  after: Phrases,
  limit: Int,
) -> Outlook {
  proved require are_the_first_weeks(firsts, before)
  claim is_the_outlook(result, before, after, limit)

  moved = first_weeks(after)
  proof the_counts_agree(firsts, before)
  proof the_counts_agree(moved, after)
  prove every word: Text {
    every week: Int? {
      is_first_week(before, word, week) == (firsts.get(word) == week)
        and is_first_week(after, word, week) == (moved.get(word) == week)
    }
  }

  Outlook(firsts, moved, limit)
}

fn placements(phrases: Phrases) -> List<Placement> {
  claim every placed in result {
    any id: Text {
      phrases.row(id) is some(phrase) and is_placed_as(phrase, placed)
    }
  }

  claim every id: Text {
    if phrases.row(id) is some(phrase) and phrase.week is not none {
      any placed in result { is_placed_as(phrase, placed) }
    }
  }

  phrases.all().values().filter_map(placement)
}

spec fn is_placed_as(phrase: Phrase, placed: Placement) -> Bool {
  phrase.week == placed.week
    and every word: Text { placed.words.has(word) == phrase.has_word(word) }
}

fn placement(phrase: Phrase) -> Placement? {
  claim result?.week == phrase.week
  claim if result is some(placed) {
    every word: Text { placed.words.has(word) == phrase.has_word(word) }
  }

  Placement { week: try phrase.week, words: phrase.word_ids() }
}

// ## What the saved phrases teach
// The rules and the mutations share the functions above, so their claims are in these terms, which
// read nothing but the rows.

pub spec fn is_met_by(phrases: Phrases, word: Text, week: Int) -> Bool {
  any id: Text {
    phrases.row(id) is some(phrase)
      and phrase.has_word(word)
      and phrase.week is some(placed)
      and placed <= week
  }
}

pub spec fn is_new_in(phrases: Phrases, word: Text, week: Int) -> Bool {
  is_met_by(phrases, word, week) and not is_met_by(phrases, word, week - 1)
}

pub spec fn introduced(phrases: Phrases, week: Int) -> SpecSet<Text> {
  claim every word: Text { result.has(word) == is_new_in(phrases, word, week) }

  linked = phrases.entries().flat_map(((_, phrase)) => phrase.links.map(link => link.word_id))
  SpecSet.of(linked).filter(word => is_new_in(phrases, word, week))
}

pub spec fn are_the_first_weeks(firsts: syllabus.FirstWeeks, phrases: Phrases) -> Bool {
  every word: Text {
    every week: Int { (firsts.get(word) == week) == is_new_in(phrases, word, week) }
  }
}

// So a count that share/syllabus.stet works out is right for the saved phrases.
pub proof fn the_counts_agree(firsts: syllabus.FirstWeeks, phrases: Phrases) {
  require are_the_first_weeks(firsts, phrases)
  claim every week: Int {
    syllabus.new_in(firsts, week).size() == introduced(phrases, week).size()
  }

  prove every week: Int {
    syllabus.new_in(firsts, week).size() == introduced(phrases, week).size()
  } by {
    sets.compare_sizes(syllabus.new_in(firsts, week), introduced(phrases, week))
  }
}

// None means that no week teaches the word.
spec fn is_first_week(phrases: Phrases, word: Text, first: Int?) -> Bool {
  if first is some(week) {
    is_new_in(phrases, word, week)
  } else {
    every week: Int { not is_new_in(phrases, word, week) }
  }
}

// Whether these are just the words whose first week changes.
pub spec fn are_the_changes(listed: [Shift], before: Phrases, after: Phrases) -> Bool {
  every it: Shift {
    listed.has(it)
      == (it.from != it.to
        and is_first_week(before, it.word, it.from)
        and is_first_week(after, it.word, it.to))
  }
}

pub spec fn overfills_no_week(before: Phrases, after: Phrases, limit: Int) -> Bool {
  every week: Int {
    introduced(after, week).size() <= max(limit, introduced(before, week).size())
  }
}

// It has just the words whose first week changes, and fits just if no week is overfilled.
pub spec fn is_the_outlook(shown: Outlook, before: Phrases, after: Phrases, limit: Int) -> Bool {
  are_the_changes(shown.shifts, before, after)
    and shown.fits() == overfills_no_week(before, after, limit)
}
