// Heads and the tutor propose several moves, which are made as one once each department has agreed.
import calls { Seen }
import server/backend { Tx, User }
import ../share/outlook { Outlook }
import ../share/proposing { OpenWeeks, max_moves }
import ../share/syllabus { FirstWeeks, Shift }
import ./access
import ./rows { Agreement, PastMove, Phrase, Proposal, ProposedMove, Reason }
import ./state { Phrases, State, first_weeks }

// A draft as its sender was shown it. It leaves out the weeks' counts, as an agreement does.
pub data Offer { moves: List<ProposedMove>, shifts: List<Shift> }

pub data Receipt { proposal_id: Text, is_made: Bool }

export mutation send(
  user: User,
  edit db: State,
  edit tx: Tx,
  seen: Seen<Offer>,
  reason: Reason = "",
) -> Receipt {
  access.check_may_propose(db, user)
  moves = as_saved(db, seen.value.moves)
  forecast = outlook_of(db, first_weeks(db.phrases), moves)
  seen.check_unchanged(Offer { moves, shifts: forecast.shifts }, has_changed)
  check_fits(forecast, db.settings.limit)

  var proposal = Proposal { sender_id: user.id, sent_at: tx.now, reason, moves }
  if access.department_in(db, user, proposal) is some(department_id) {
    proposal.agreements = [Agreement { department_id, user_id: user.id, shifts: forecast.shifts }]
  }

  id = tx.new_id()
  if db.proposals.has(id) { panic("an id is never given out twice") }
  save(edit db, edit tx, id, proposal, forecast.shifts)
}

// What a head agrees to. The proposal's moves can't be edited, so its id stands for them.
pub data Terms { proposal_id: Text, shifts: List<Shift> }

export mutation agree(user: User, edit db: State, edit tx: Tx, seen: Seen<Terms>) -> Receipt {
  id = seen.value.proposal_id
  saved = access.proposal(db, user, id, :answer)
  department_id = access.department_in(db, user, saved) else panic("only its heads may answer")
  if as_saved(db, saved.moves) != saved.moves { panic("an overtaken proposal is closed") }
  forecast = outlook_of(db, first_weeks(db.phrases), saved.moves)
  seen.check_unchanged(Terms { proposal_id: id, shifts: forecast.shifts }, has_changed)
  check_fits(forecast, db.settings.limit)
  if db.agreeing_head(saved, department_id, forecast.shifts) is not none {
    fail calls.invalid("Your department has already agreed.")
  }

  var agreements = saved.agreements.filter(it => it.department_id != department_id)
  agreements.push(Agreement { department_id, user_id: user.id, shifts: forecast.shifts })
  save(edit db, edit tx, id, Proposal { ..saved, agreements }, forecast.shifts)
}

export mutation decline(user: User, edit db: State, edit tx: Tx, id: Text) {
  saved = access.proposal(db, user, id, :answer)
  department_id = access.department_in(db, user, saved) else panic("only its heads may answer")
  db.proposals.put(id, saved.closed(tx.now, :declined(user.id, department_id)))
}

export mutation withdraw(user: User, edit db: State, edit tx: Tx, id: Text) {
  saved = access.proposal(db, user, id, :withdraw)
  db.proposals.put(id, saved.closed(tx.now, :withdrawn))
}

const has_changed =
  "The course has just changed. Look at what these moves would do now, and then try again."

// Saves a proposal whose moves would make `shifts`, and makes them if every department has agreed.
fn save(edit db: State, edit tx: Tx, id: Str, proposal: Proposal, shifts: [Shift]) -> Receipt {
  if proposal.moves.any(move => db.agreeing_head(proposal, move.department_id, shifts) is none) {
    db.proposals.put(id, proposal)
    return Receipt { proposal_id: id, is_made: false }
  }

  past_moves = proposal.moves.map(move => PastMove {
    at: tx.now,
    user_id: db.agreeing_head(proposal, move.department_id, shifts) else panic("all have agreed"),
    russian: move.russian,
    from: move.from,
    to: move.to,
    handed_to: syllabus.other_weeks(left_behind(db.phrases, move, shifts), move.to),
    proposal_id: id,
  })

  for past in past_moves { db.history.insert(tx.new_id(), past) }
  apply(edit db.phrases, proposal.moves)
  db.proposals.put(id, proposal.closed(tx.now, :made))
  Receipt { proposal_id: id, is_made: true }
}

// The shifts of this phrase's words from the week that it leaves to later ones.
fn left_behind(phrases: Phrases, move: ProposedMove, shifts: [Shift]) -> List<Shift> {
  left = move.from else return []
  words = phrases.get(move.phrase_id)?.word_ids() else panic("an open proposal's phrases exist")
  shifts.filter(it => words.has(it.word) and it.from == left and it.to is some(to) and to > left)
}

// Returns the same moves, with their phrases as they're now saved. It fails unless they can all be
// in one proposal.
fn as_saved(db: State, moves: [ProposedMove]) -> List<ProposedMove> {
  if moves.is_empty() or moves.size > max_moves {
    fail calls.invalid("A proposal has from 1 to {max_moves} moves.")
  }

  open = OpenWeeks { taught: db.lessons.size, last: db.settings.week_count }
  var found = List<ProposedMove>()
  for move in moves {
    ProposedMove { phrase_id, to, .. } = move
    saved = db.phrases.get(phrase_id) else fail calls.not_found("That phrase has been deleted.")
    if proposing.fault(not saved.links.is_empty(), saved.week, to, open) is some(why) {
      fail calls.invalid(why)
    }

    if found.any(earlier => earlier.phrase_id == phrase_id) {
      fail calls.invalid("A proposal can move each phrase only once.")
    }

    found.push(ProposedMove {
      phrase_id,
      department_id: saved.department_id,
      russian: saved.wording.russian,
      from: saved.week,
      to,
    })
  }

  found
}

// `before` has the saved phrases' first weeks.
pub fn outlook_of(db: State, before: FirstWeeks, moves: [ProposedMove]) -> Outlook {
  var moved = copy db.phrases

  // allow(lost-edit): The moves are only tried, on a copy.
  apply(edit moved, moves)
  Outlook(before, first_weeks(moved), db.settings.limit)
}

fn apply(edit phrases: Phrases, moves: [ProposedMove]) {
  for move in moves {
    saved = phrases.get(move.phrase_id) else panic("an open proposal's phrases exist")
    phrases.put(move.phrase_id, Phrase { ..saved, week: move.to })
  }
}

fn check_fits(forecast: Outlook, limit: Int) {
  over = forecast.overfills.first() else return
  fail calls.invalid(
    "Week {over.week} would have {over.count_after} new words, and the limit is {limit}."
  )
}
