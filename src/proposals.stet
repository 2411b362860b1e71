// Heads and the tutor propose several moves, which are made as one once each department has agreed.
import calls { Seen }
import server/backend { Tx, User }
import ../share/outlook { Outlook }
import ../share/syllabus { Shift }
import ./access
import ./joint_moves { Trial, as_saved, try_out }
import ./rows { Agreement, PastMove, Proposal, ProposedMove, Reason }
import ./state { Phrases, State, first_weeks }

// A draft as its sender was shown it. It leaves out the weeks' counts, as an agreement does.
pub data Offer { moves: List<ProposedMove>, shifts: List<Shift> }

pub data Receipt { proposal_id: Text, is_made: Bool }

export mutation send(
  user: User,
  edit db: State,
  edit tx: Tx,
  seen: Seen<Offer>,
  reason: Reason = "",
) -> Receipt {
  // What's saved has the moves that the sender's page showed, and any agreement has its words.
  claim if succeeds {
    db.proposals.row(result.proposal_id) is some(sent)
      and sent.moves == seen.value.moves
      and joint_moves.are_possible(old db, sent.moves)
      and every it in sent.agreements { it.shifts == seen.value.shifts }
  }

  claim if succeeds and not result.is_made { identical(db.phrases, (old db).phrases) }

  access.check_may_propose(db, user)
  moves = as_saved(db, seen.value.moves)
  trial = try_out(db, first_weeks(db.phrases), moves)
  seen.check_unchanged(Offer { moves, shifts: trial.outlook.shifts }, has_changed)
  check_fits(trial.outlook, db.settings.limit)

  var proposal = Proposal { sender_id: user.id, sent_at: tx.now, reason, moves }
  if access.department_in(db, user, proposal) is some(department_id) {
    proposal.agreements = [
      Agreement { department_id, user_id: user.id, shifts: trial.outlook.shifts },
    ]
  }

  id = tx.new_id()
  if db.proposals.has(id) { panic("an id is never given out twice") }
  save(edit db, edit tx, id, proposal, trial)
}

// What a head agrees to. The proposal's moves can't be edited, so its id stands for them.
pub data Terms { proposal_id: Text, shifts: List<Shift> }

export mutation agree(user: User, edit db: State, edit tx: Tx, seen: Seen<Terms>) -> Receipt {
  // The head's agreement is to just the changes of words that their page showed.
  claim if succeeds {
    db.proposals.row(seen.value.proposal_id) is some(now) and every it in now.agreements {
      it.department_id != db.heads.row(user.id) or it.shifts == seen.value.shifts
    }
  }

  claim if succeeds and not result.is_made { identical(db.phrases, (old db).phrases) }

  id = seen.value.proposal_id
  saved = access.proposal(db, user, id, :answer)
  department_id = access.department_in(db, user, saved) else panic("only its heads may answer")
  if as_saved(db, saved.moves) != saved.moves { panic("an overtaken proposal is closed") }
  trial = try_out(db, first_weeks(db.phrases), saved.moves)
  seen.check_unchanged(Terms { proposal_id: id, shifts: trial.outlook.shifts }, has_changed)
  check_fits(trial.outlook, db.settings.limit)
  if db.agreeing_head(saved, department_id, trial.outlook.shifts) is not none {
    fail calls.invalid("Your department has already agreed.")
  }

  given = Agreement { department_id, user_id: user.id, shifts: trial.outlook.shifts }
  save(edit db, edit tx, id, saved.with_agreement(given), trial)
}

export mutation decline(user: User, edit db: State, edit tx: Tx, id: Text) {
  saved = access.proposal(db, user, id, :answer)
  department_id = access.department_in(db, user, saved) else panic("only its heads may answer")
  db.proposals.put(id, saved.closed(tx.now, :declined(user.id, department_id)))
}

export mutation withdraw(user: User, edit db: State, edit tx: Tx, id: Text) {
  saved = access.proposal(db, user, id, :withdraw)
  db.proposals.put(id, saved.closed(tx.now, :withdrawn))
}

const has_changed =
  "The course has just changed. Look at what these moves would do now, and then try again."

// Saves a proposal, and makes its moves if every department has agreed to what they would do.
fn save(edit db: State, edit tx: Tx, id: Str, proposal: Proposal, trial: Trial) -> Receipt {
  proved require joint_moves.are_possible(db, proposal.moves)
  proved require joint_moves.are_made(db.phrases, trial.phrases, proposal.moves)
  proved require state.is_the_outlook(trial.outlook, db.phrases, trial.phrases, db.settings.limit)
  proved require trial.outlook.fits()
  claim tx.user_id == (old tx).user_id and tx.role == (old tx).role
  claim identical(db, State {
    ..old db,
    phrases: db.phrases,
    history: db.history,
    proposals: db.proposals,
  })

  claim result.proposal_id == id and db.proposals.differs_only_at((old db).proposals, id)
  claim result.is_made == every move in proposal.moves {
    (old db).agreeing_head(proposal, move.department_id, trial.outlook.shifts) is not none
  }

  claim if result.is_made {
    db.proposals.row(id) == proposal.closed((old tx).now, :made)
      and joint_moves.are_made((old db).phrases, db.phrases, proposal.moves)
      and state.is_as_agreed(proposal, old db, db)
  } else {
    db.proposals.row(id) == proposal and identical(db.phrases, (old db).phrases)
  }

  shifts = trial.outlook.shifts
  if proposal.moves.any(move => db.agreeing_head(proposal, move.department_id, shifts) is none) {
    db.proposals.put(id, proposal)
    return Receipt { proposal_id: id, is_made: false }
  }

  past_moves = proposal.moves.map(move => PastMove {
    at: tx.now,
    user_id: db.agreeing_head(proposal, move.department_id, shifts) else panic("all have agreed"),
    russian: move.russian,
    from: move.from,
    to: move.to,
    handed_to: syllabus.other_weeks(left_behind(db.phrases, move, shifts), move.to),
    proposal_id: id,
  })

  for past in past_moves { db.history.insert(tx.new_id(), past) }
  joint_moves.apply(edit db.phrases, proposal.moves)
  proof joint_moves.the_trial_comes_true(
    (old db).phrases,
    db.phrases,
    proposal.moves,
    trial,
    db.settings.limit,
  )
  db.proposals.put(id, proposal.closed(tx.now, :made))
  Receipt { proposal_id: id, is_made: true }
}

// The shifts of this phrase's words from the week that it leaves to later ones.
fn left_behind(phrases: Phrases, move: ProposedMove, shifts: [Shift]) -> List<Shift> {
  left = move.from else return []
  words = phrases.get(move.phrase_id)?.word_ids() else panic("an open proposal's phrases exist")
  shifts.filter(it => words.has(it.word) and it.from == left and it.to is some(to) and to > left)
}

fn check_fits(forecast: Outlook, limit: Int) {
  over = forecast.overfills.first() else return
  fail calls.invalid(
    "Week {over.week} would have {over.count_after} new words, and the limit is {limit}."
  )
}
