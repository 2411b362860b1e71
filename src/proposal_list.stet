// The proposals, as everyone who is signed in may read them.
import server/backend { User }
import ../share/outlook { Outlook }
import ../share/syllabus { FirstWeeks, Shift }
import ./access
import ./account
import ./course { Word }
import ./joint_moves
import ./rows { Ending, Proposal, ProposedMove }
import ./state { State, first_weeks }

pub data Request { sender: Text, sent_at: Moment, reason: Text, moves: List<ProposedMove> }

// `head` is the name of the one whose agreement counts, or none if the department has still to
// agree.
pub data Answer { key department_id: Text, head: Text? }

// `words` has the word of each of the outlook's shifts.
pub data OpenProposal {
  key id: Text,
  request: Request,
  outlook: Outlook,
  words: List<Word>,
  answers: List<Answer>,
  is_awaited: Bool,  // whether the viewer heads a department that has still to agree
  may_decline: Bool,
  may_withdraw: Bool,
}

// `ending` is a sentence that says how it ended.
pub data ClosedProposal { key id: Text, request: Request, closed_at: Moment, ending: Text }

// Each list has the latest first.
pub data Proposals { open: List<OpenProposal>, closed: List<ClosedProposal> }

export query get(user: User, db: State) -> Proposals {
  firsts = first_weeks(db.phrases)
  open = db.open_proposals().map(((id, saved)) => shown_open(db, user, firsts, id, saved))
  closed = db.proposals.all().to_list().filter_map(((id, saved)) => shown_closed(db, id, saved))
  Proposals { open: open.reversed(), closed: closed.sorted_by(it => it.closed_at).reversed() }
}

// How many open proposals the user's department has still to agree to. Every screen asks, so this
// works out the words only of those that the department has once agreed to.
export query awaited_count(user: User, db: State) -> Int {
  theirs = db.open_proposals().filter(((_, it)) => access.department_in(db, user, it) is not none)
  if theirs.is_empty() { return 0 }
  (firsts, headed) = (first_weeks(db.phrases), db.heads.get(user.id))
  theirs.count(((_, saved)) => {
    saved.agreements.all(it => it.department_id != headed)
      or is_awaited(db, user, saved, joint_moves.try_out(db, firsts, saved.moves).outlook.shifts)
  })
}

fn shown_open(db: State, user: User, firsts: FirstWeeks, id: Str, saved: Proposal) -> OpenProposal {
  proved require state.are_the_first_weeks(firsts, db.phrases)

  forecast = joint_moves.try_out(db, firsts, saved.moves).outlook
  OpenProposal {
    id,
    request: shown_request(db, saved),
    outlook: forecast,
    words: forecast.shifts.map(it => {
      course.shown_word(it.word, db.words.get(it.word) else panic("a phrase's words exist"))
    }),
    answers: saved.department_ids().map(department_id => Answer {
      department_id,
      head: db.agreeing_head(saved, department_id, forecast.shifts)
        .map(user_id => account.name_of(db, user_id)),
    }),
    is_awaited: is_awaited(db, user, saved, forecast.shifts),
    may_decline: access.proposal_refusal(db, user, saved, :answer) is none,
    may_withdraw: access.proposal_refusal(db, user, saved, :withdraw) is none,
  }
}

// Whether `user` heads a department that has still to agree.
fn is_awaited(db: State, user: User, saved: Proposal, shifts: [Shift]) -> Bool {
  access.department_in(db, user, saved) is some(id) and db.agreeing_head(saved, id, shifts) is none
}

fn shown_closed(db: State, id: Str, saved: Proposal) -> ClosedProposal? {
  closing = try saved.closing
  ClosedProposal {
    id,
    request: shown_request(db, saved),
    closed_at: closing.at,
    ending: in_words(db, saved, closing.ending),
  }
}

fn in_words(db: State, saved: Proposal, ending: Ending) -> Text {
  match ending {
    :made => {
      heads = saved.agreements.map(it => account.name_of(db, it.user_id))
      "Its moves were made, as agreed by {heads.join(", ")}."
    }
    :withdrawn => "{account.name_of(db, saved.sender_id)} withdrew it."
    :declined(user_id, department_id) => {
      department = db.departments.get(department_id)?.name else "a former department"
      "{account.name_of(db, user_id)} declined it for {department}."
    }
    :phrase_moved(russian) => "It closed when «{russian}» was moved."
    :phrase_deleted(russian) => "It closed when «{russian}» was deleted."
    :russian_changed(russian) => "It closed when the Russian of «{russian}» was changed."
    :week_taught(week) => "It closed when week {week} was taught."
    :week_removed(week) => "It closed when week {week} was removed from the course."
  }
}

fn shown_request(db: State, saved: Proposal) -> Request {
  Request {
    sender: account.name_of(db, saved.sender_id),
    sent_at: saved.sent_at,
    reason: saved.reason,
    moves: saved.moves,
  }
}
