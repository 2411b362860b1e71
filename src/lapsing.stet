// Closes the proposals that a change has overtaken. It's part of every change, so no mutation has
// to remember it.
part of state

fn State.close_lapsed(edit self, now: Moment) {
  for (id, proposal) in @open_proposals() {
    ending = proposal.moves.filter_map(move => @lapse(move)).first() else continue
    @proposals.put(id, proposal.closed(now, ending))
  }
}

// Returns what has overtaken a move, or none if nothing has.
fn State.lapse(self, move: ProposedMove) -> Ending? {
  saved = @phrases.get(move.phrase_id) else return :phrase_deleted(move.russian)
  if saved.week != move.from { return :phrase_moved(move.russian) }
  if saved.wording.russian != move.russian { return :russian_changed(move.russian) }
  for named in [move.from, move.to] {
    week = named else continue
    if @is_taught(week) { return :week_taught(week) }
    if week > @settings.week_count { return :week_removed(week) }
  }

  none
}
