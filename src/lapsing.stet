// Closes the proposals that a change has overtaken, and ends the agreements of those who have
// stopped heading their department. It's part of every change, so no mutation has to remember it.
part of state

fn State.end_lapsed(edit self, now: Moment) {
  for (id, proposal) in @open_proposals() {
    if proposal.moves.filter_map(move => @lapse(move)).first() is some(ending) {
      @proposals.put(id, proposal.closed(now, ending))
    } else if not proposal.agreements.all(it => @is_by_a_head(it)) {
      agreements = proposal.agreements.filter(it => @is_by_a_head(it))
      @proposals.put(id, Proposal { ..proposal, agreements })
    }
  }
}

fn State.is_by_a_head(self, agreement: Agreement) -> Bool {
  @heads.get(agreement.user_id) == agreement.department_id
}

// Returns what has overtaken a move, or none if nothing has.
fn State.lapse(self, move: ProposedMove) -> Ending? {
  saved = @phrases.get(move.phrase_id) else return :phrase_deleted(move.russian)
  if saved.week != move.from { return :phrase_moved(move.russian) }
  if saved.wording.russian != move.russian { return :russian_changed(move.russian) }
  for named in [move.from, move.to] {
    week = named else continue
    if @is_taught(week) { return :week_taught(week) }
    if week > @settings.week_count { return :week_removed(week) }
  }

  none
}
