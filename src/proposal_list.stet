// The proposals, as everyone who is signed in may read them.
import server/backend { User }
import ../share/outlook { Outlook }
import ../share/syllabus { FirstWeeks }
import ./account
import ./course { Word }
import ./proposals
import ./rows { Proposal, ProposedMove }
import ./state { State, first_weeks }

pub data Request { sender: Text, sent_at: Moment, reason: Text, moves: List<ProposedMove> }

// `head` is the name of the one whose agreement counts, or none if the department has still to
// agree.
pub data Answer { key department_id: Text, head: Text? }

// `words` has the word of each of the outlook's shifts.
pub data OpenProposal {
  key id: Text,
  request: Request,
  outlook: Outlook,
  words: List<Word>,
  answers: List<Answer>,
}

pub data Proposals { open: List<OpenProposal> }

export query get(_: User, db: State) -> Proposals {
  firsts = first_weeks(db.phrases)
  Proposals {
    open: db.open_proposals().reversed().map(((id, saved)) => shown_open(db, firsts, id, saved)),
  }
}

fn shown_open(db: State, firsts: FirstWeeks, id: Str, saved: Proposal) -> OpenProposal {
  forecast = proposals.outlook_of(db, firsts, saved.moves)
  OpenProposal {
    id,
    request: shown_request(db, saved),
    outlook: forecast,
    words: forecast.shifts.map(it => {
      course.shown_word(it.word, db.words.get(it.word) else panic("a phrase's words exist"))
    }),
    answers: saved.department_ids().map(department_id => Answer {
      department_id,
      head: db.agreeing_head(saved, department_id, forecast.shifts)
        .map(user_id => account.name_of(db, user_id)),
    }),
  }
}

fn shown_request(db: State, saved: Proposal) -> Request {
  Request {
    sender: account.name_of(db, saved.sender_id),
    sent_at: saved.sent_at,
    reason: saved.reason,
    moves: saved.moves,
  }
}
