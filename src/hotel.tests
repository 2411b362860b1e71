// The people in the scenes, and one helper for each thing that they do.
//
// A method of Hotel or Head does that thing now, as the tutor or as that head. A function such as
// `move_call` only builds the call, from what a page is showing. Use that to send it as someone
// else, from a screen that has been overtaken, or in a race.
import calls { Edit, ExportCall, Seen }
import test_tabs { BrowserTab, css }
import server/scenarios { TestClient }
import ../share/outlook
import ../share/russian
import ../share/syllabus { Placement, Tally }
import ./account { signed_in }
import ./course { Course, Phrase, Word }
import ./departments
import ./linking { Choice, Outcome, Subject }
import ./merging { Merge }
import ./moves { Move }
import ./people { invited }
import ./phrases
import ./proposal_list { OpenProposal }
import ./proposals { Offer, Receipt, Terms }
import ./rows { ProposedMove, Settings, Wording }
import ./teaching { Sheet }
import ./vocabulary

pub data Head { client: TestClient, user_id: Text, department_id: Text }

// Ann heads the Front Office, and Bo heads Housekeeping.
pub data Hotel { admin: TestClient, tutor: TestClient, ann: Head, bo: Head }

pub fn Hotel.new() -> Hotel {
  admin = signed_in("admin")
  (ann, bo) = (new_head(admin, "Ann", "Front Office"), new_head(admin, "Bo", "Housekeeping"))
  Hotel { admin, tutor: invited("Olga", :tutor).0, ann, bo }
}

pub fn new_head(admin: TestClient, name: Str, department: Str) -> Head {
  (client, user_id) = invited(name)
  department_id = admin.send(Server.departments.add(department))
  admin.send(Server.people.set_department(user_id, department_id))
  Head { client, user_id, department_id }
}

pub fn Hotel.saved(self) -> Course { course_for(@admin) }

pub fn Hotel.word(self, spelling: Str) -> Word {
  @saved().words.first_where(it => it.spelling == spelling) else panic("there's no such word")
}

// How many new words each week has, going by the phrases that the server has saved.
pub fn Hotel.counts(self) -> List<Int> {
  saved = @saved()
  var known = Set<Text>(), counts = List<Int>()
  for week in 1..=saved.settings.week_count {
    size_before = known.size
    for id in saved.phrases.filter(it => it.week == week).flat_map(it => it.word_ids) {
      _ = known.add(id)
    }

    counts.push(known.size - size_before)
  }

  counts
}

// The count that a screen of the course shows over each week's column.
pub fn charted(tab: BrowserTab) -> List<Int> {
  tab.texts(css(".overview b")).map(text => text.to_int() else panic("it isn't a count"))
}

// The course as this person's page has it now.
pub fn course_for(client: TestClient) -> Course { client.send(Server.course.get()) }

// The same for one phrase.
pub fn seen_by(client: TestClient, id: Str) -> Phrase { find_phrase(course_for(client), id) }

fn find_phrase(shown: Course, id: Str) -> Phrase {
  shown.phrases.first_where(it => it.id == id) else panic("there's no such phrase")
}

pub fn Head.add(self, text: Str, meaning: Str = "Some meaning") -> Text {
  @client.send(Server.phrases.add(@department_id, Wording { russian: text, meaning }))
}

// The rewording that a page would send if it were showing this phrase.
pub fn reword_call(shown: Phrase, make_edit: fn(edit Wording)) -> ExportCall<Wording> {
  var reworded = copy shown.wording
  make_edit(edit reworded)
  Server.phrases.reword(shown.id, Edit.of(shown.wording, reworded))
}

pub fn Head.reword(self, id: Str, make_edit: fn(edit Wording)) {
  _ = @client.send(reword_call(seen_by(@client, id), make_edit))
}

// The links that a page would send if it were showing this course. Each form is linked to the word
// that's spelled like it, unless `typed` pairs it with another spelling, or with "" to leave it
// uncounted. A new word's meaning is its sound.
pub fn link_call(
  shown: Course,
  id: Str,
  typed: [(Text, Text)] = [],
  agreed: [Tally] = [],
) -> ExportCall<Outcome> {
  phrase = find_phrase(shown, id)
  forms = russian.forms(phrase.wording.russian)
  if typed.any(it => not forms.has(it.0)) { panic("the phrase has no such form") }
  choices = forms.map(form => {
    spelling = typed.first_where(it => it.0 == form)?.1 else form
    if spelling.is_empty() { return Choice { form, spelling: none, meaning: none } }
    is_new = shown.words.all(word => russian.key(word.spelling) != russian.key(spelling))
    Choice {
      form,
      spelling,
      meaning: if is_new { russian.in_turkish_letters(spelling) } else { none },
    }
  })

  subject = Subject { id, russian: phrase.wording.russian, links: phrase.links }
  Server.linking.link(Seen.of(subject), choices, agreed)
}

// These links mustn't overfill a week.
pub fn Hotel.link(self, id: Str, typed: [(Text, Text)] = []) {
  outcome = @tutor.send(link_call(course_for(@tutor), id, typed))
  expect outcome is :saved
}

// Has a head add a phrase and the tutor link it, and returns its id.
pub fn Hotel.linked(self, head: Head, text: Str) -> Text {
  id = head.add(text)
  @link(id)
  id
}

// The correction that a page would send if it were showing this word.
pub fn correct_call(shown: Word, make_edit: fn(edit Word)) -> ExportCall<Word> {
  var corrected = copy shown
  make_edit(edit corrected)
  Server.vocabulary.correct(shown.id, Edit.of(shown, corrected))
}

// What the tutor is shown before they merge the words with these spellings.
pub fn Hotel.preview_merge(self, kept: Str, other: Str) -> Merge {
  @tutor.send(Server.merging.preview(@word(kept).id, @word(other).id))
}

pub fn merge_call(shown: Merge) -> ExportCall<()> { Server.merging.confirm(Seen.of(shown)) }

pub fn Hotel.merge(self, kept: Str, other: Str) {
  @tutor.send(merge_call(@preview_merge(kept, other)))
}

// The move that a page would send if it were showing this course.
pub fn move_call(shown: Course, id: Str, to: Int?) -> ExportCall<()> {
  moved = find_phrase(shown, id)
  before = first_weeks(shown, phrase => phrase.week)
  after = first_weeks(shown, phrase => if phrase.id == id { to } else { phrase.week })
  effects = syllabus.effects(before, after, moved.word_ids, shown.settings.limit)
  Server.moves.make(Seen.of(Move {
    phrase_id: id,
    russian: moved.wording.russian,
    from: moved.week,
    to,
    effects,
  }))
}

fn first_weeks(shown: Course, week_of: fn(Phrase) -> Int?) -> syllabus.FirstWeeks {
  syllabus.first_weeks(shown.phrases.filter_map(it => Placement {
    week: try week_of(it),
    words: it.word_ids,
  }))
}

pub fn Head.move(self, id: Str, to: Int?) { @client.send(move_call(course_for(@client), id, to)) }

pub fn Hotel.placed(self, head: Head, text: Str, week: Int) -> Text {
  id = @linked(head, text)
  head.move(id, week)
  id
}

// The proposal that a page would send if it were showing this course. Each move is a phrase's id
// and where it would go.
pub fn send_call(shown: Course, moves: [(Str, Int?)], reason: Str = "") -> ExportCall<Receipt> {
  proposed = moves.map(((id, to)) => {
    moved = find_phrase(shown, id)
    ProposedMove {
      phrase_id: id,
      department_id: moved.department_id,
      russian: moved.wording.russian,
      from: moved.week,
      to,
    }
  })

  after = first_weeks(shown, phrase => {
    if proposed.first_where(it => it.phrase_id == phrase.id) is some(move) {
      move.to
    } else {
      phrase.week
    }
  })

  shifts = outlook.all_shifts(first_weeks(shown, phrase => phrase.week), after)
  Server.proposals.send(Seen.of(Offer { moves: proposed, shifts }), reason)
}

// The agreement that a page would send if it were showing this proposal.
pub fn agree_call(shown: OpenProposal) -> ExportCall<Receipt> {
  Server.proposals.agree(Seen.of(Terms { proposal_id: shown.id, shifts: shown.outlook.shifts }))
}

pub fn mark_call(shown: Course, week: Int) -> ExportCall<()> {
  placed = shown.phrases.filter(it => it.week == week)
  words = placed.flat_map(it => it.word_ids).flat_map(id => shown.words.filter(it => it.id == id))
  Server.teaching.mark_taught(Seen.of(Sheet {
    week,
    limit: shown.settings.limit,
    phrases: placed,
    words,
  }))
}

pub fn Hotel.teach(self, week: Int) { @tutor.send(mark_call(@saved(), week)) }

pub fn Hotel.set(self, settings: Settings) {
  _ = @tutor.send(Server.teaching.change_settings(Edit.of(@saved().settings, settings)))
}

// A course of four weeks with a limit of four. A star marks each word in the week where it's new.
//
//     Week 1   Ann: Вот* ваш* ключ*   Bo: Ваш* номер*
//     Week 2   Bo: Вот ваш халат*     Bo: Номер готов*
//     Week 3   Ann: Ключ готов
//     Waiting  Bo: Ваш ключ           Ann: Халат готов     Ann: Ваш счёт, спасибо
//     Unlinked Bo: Уборка
pub fn Hotel.with_plan() -> Hotel {
  team = Hotel()
  Hotel { ann, bo, .. } = team
  team.set(Settings { limit: 4, week_count: 4 })
  _ = team.placed(ann, "Вот ваш ключ", 1)
  _ = team.placed(bo, "Ваш номер", 1)
  _ = team.placed(bo, "Вот ваш халат", 2)
  _ = team.placed(bo, "Номер готов", 2)
  _ = team.placed(ann, "Ключ готов", 3)
  _ = team.linked(ann, "Ваш счёт, спасибо")
  _ = team.linked(ann, "Халат готов")
  _ = team.linked(bo, "Ваш ключ")
  _ = bo.add("Уборка")
  team
}
