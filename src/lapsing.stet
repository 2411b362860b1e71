// Closes the proposals that a change has overtaken, and ends the agreements of those who have
// stopped heading their department. It's part of every change, so no mutation has to remember it.
part of state

// `db` is the State that `proposals` is from.
fn end_lapsed(edit proposals: Proposals, db: State, now: Moment) {
  proved require identical(proposals, db.proposals)
  claim every id: Text {
    if db.proposals.row(id) is some(was) and was.closing is none {
      proposals.row(id) is some(updated) and is_up_to_date(db, was, updated)
    } else {
      proposals.row(id) == db.proposals.row(id)
    }
  }

  open = db.open_proposals()
  for done, (id, proposal) in open {
    invariant every it: Text {
      if any at in 0..done { open[at].0 == it } {
        db.proposals.row(it) is some(was)
          and proposals.row(it) is some(updated)
          and is_up_to_date(db, was, updated)
      } else {
        proposals.row(it) == db.proposals.row(it)
      }
    }

    updated = db.brought_up_to_date(proposal, now)
    if proposals.get(id) != updated { proposals.put(id, updated) }
  }
}

fn State.brought_up_to_date(self, proposal: Proposal, now: Moment) -> Proposal {
  claim is_up_to_date(self, proposal, result)

  ending = proposal.moves.filter_map(move => @lapse(move)).first()
  Proposal {
    ..proposal,
    agreements: proposal.agreements.filter(it => @heads.get(it.user_id) == it.department_id),
    closing: ending.map(it => Closing { at: now, ending: it }),
  }
}

// Returns what has overtaken a move, or none if nothing has.
fn State.lapse(self, move: ProposedMove) -> Ending? {
  claim (result is none) == still_stands(self, move)
  claim result is not some(:made | :withdrawn | :declined(_, _))

  saved = @phrases.get(move.phrase_id) else return :phrase_deleted(move.russian)
  if saved.week != move.from { return :phrase_moved(move.russian) }
  if saved.wording.russian != move.russian { return :russian_changed(move.russian) }
  @week_lapse(move.from) else @week_lapse(move.to)
}

fn State.week_lapse(self, named: Int?) -> Ending? {
  week = try named
  if @is_taught(week) { return :week_taught(week) }
  if week > @settings.week_count { :week_removed(week) } else { none }
}

// ## The claims' terms

// It stays open just while all its moves stand, and keeps just the agreements of present heads.
spec fn is_up_to_date(db: State, was: Proposal, now: Proposal) -> Bool {
  keeps_agreements = every it: Agreement {
    now.agreements.has(it)
      == (was.agreements.has(it) and db.heads.row(it.user_id) == it.department_id)
  }

  is_as_sent(was, now)
    and keeps_agreements
    and (now.closing is none) == (every move in was.moves { still_stands(db, move) })
    and now.closing?.ending is not some(:made | :withdrawn | :declined(_, _))
}

spec fn still_stands(db: State, move: ProposedMove) -> Bool {
  db.phrases.row(move.phrase_id) is some(saved)
    and saved.week == move.from
    and saved.wording.russian == move.russian
    and is_open_or_waiting(db, move.from)
    and is_open_or_waiting(db, move.to)
}

spec fn is_open_or_waiting(db: State, place: Int?) -> Bool {
  week = place else return true
  db.lessons.size < week <= db.settings.week_count
}
