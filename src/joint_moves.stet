// Checks a proposal's moves against the saved phrases, works out what they would do, and makes
// them.
import calls
import ../share/outlook { Outlook }
import ../share/proposing { max_moves }
import ../share/sets
import ../share/syllabus { FirstWeeks, is_by }
import ./rows { Phrase, ProposedMove }
import ./state { Phrases, State, introduced }

// Returns the same moves, with their phrases as they're now saved. It fails unless they can all be
// in one proposal.
pub fn as_saved(db: State, moves: [ProposedMove]) -> List<ProposedMove> {
  claim if succeeds { are_possible(db, result) }

  if moves.is_empty() or moves.size > max_moves {
    fail calls.invalid("A proposal has from 1 to {max_moves} moves.")
  }

  var found = List<ProposedMove>()
  for move in moves {
    if found.any(earlier => earlier.phrase_id == move.phrase_id) {
      fail calls.invalid("A proposal can move each phrase only once.")
    }

    found.push(one_as_saved(db, move))
  }

  found
}

fn one_as_saved(db: State, move: ProposedMove) -> ProposedMove {
  claim if succeeds {
    is_possible(db, result) and result.phrase_id == move.phrase_id and result.to == move.to
  }

  ProposedMove { phrase_id, to, .. } = move
  saved = db.phrases.get(phrase_id) else fail calls.not_found("That phrase has been deleted.")
  if proposing.fault(not saved.links.is_empty(), saved.week, to, db.calendar()) is some(why) {
    fail calls.invalid(why)
  }

  ProposedMove {
    phrase_id,
    department_id: saved.department_id,
    russian: saved.wording.russian,
    from: saved.week,
    to,
  }
}

// A copy of the phrases with the moves made in it, and what that did.
pub data Trial { phrases: Phrases, outlook: Outlook }

// `firsts` has the saved phrases' first weeks, which several trials can share.
pub fn try_out(db: State, firsts: FirstWeeks, moves: [ProposedMove]) -> Trial {
  proved require state.are_the_first_weeks(firsts, db.phrases)
  claim if name_each_once(moves) { are_made(db.phrases, result.phrases, moves) }
  claim state.is_the_outlook(result.outlook, db.phrases, result.phrases, db.settings.limit)

  var tried = copy db.phrases
  apply(edit tried, moves)
  forecast = state.outlook_between(firsts, db.phrases, tried, db.settings.limit)
  Trial { phrases: tried, outlook: forecast }
}

pub fn apply(edit phrases: Phrases, moves: [ProposedMove]) {
  claim if name_each_once(moves) { are_made(old phrases, phrases, moves) }

  for move in moves {
    saved = phrases.get(move.phrase_id) else panic("an open proposal's phrases exist")
    phrases.put(move.phrase_id, Phrase { ..saved, week: move.to })
  }
}

// ## The claims' terms

pub spec fn are_possible(db: State, moves: [ProposedMove]) -> Bool {
  1 <= moves.size <= 8 and name_each_once(moves) and every move in moves { is_possible(db, move) }
}

spec fn name_each_once(moves: [ProposedMove]) -> Bool { moves.all_distinct(move => move.phrase_id) }

// It takes a linked, untaught phrase to another untaught week, or to the waiting list.
spec fn is_possible(db: State, move: ProposedMove) -> Bool {
  db.phrases.row(move.phrase_id) is some(saved)
    and saved.department_id == move.department_id
    and not saved.links.is_empty()
    and saved.week == move.from
    and move.to != move.from
    and not is_by(move.from, db.lessons.size)
    and (move.to is none
      or move.to is some(week) and db.lessons.size < week <= db.settings.week_count)
}

// Each move's phrase is in its new week, and nothing else has changed.
pub spec fn are_made(before: Phrases, after: Phrases, moves: [ProposedMove]) -> Bool {
  have_moved = every move in moves {
    before.row(move.phrase_id) is some(was)
      and after.row(move.phrase_id) is some(now)
      and now.week == move.to
      and now.links == was.links
      and now.wording == was.wording
      and now.department_id == was.department_id
  }

  have_moved and every id: Text {
    (any move in moves { move.phrase_id == id }) or after.row(id) == before.row(id)
  }
}

// Making the moves does just what trying them on a copy did.
pub proof fn the_trial_comes_true(
  before: Phrases,
  after: Phrases,
  moves: [ProposedMove],
  trial: Trial,
  limit: Int,
) {
  require are_made(before, trial.phrases, moves) and are_made(before, after, moves)
  require state.is_the_outlook(trial.outlook, before, trial.phrases, limit)
  claim state.is_the_outlook(trial.outlook, before, after, limit)

  prove every word: Text {
    every week: Int {
      state.is_met_by(after, word, week) == state.is_met_by(trial.phrases, word, week)
    }
  }

  prove every week: Int {
    introduced(after, week).size() == introduced(trial.phrases, week).size()
  } by {
    sets.compare_sizes(introduced(after, week), introduced(trial.phrases, week))
  }
}
