// The tests that rules.stet applies to proposals, and to the phrases that they move.
part of state

// A proposal is none before it's sent.
fn is_as_sent(was: Proposal?, now: Proposal?) -> Bool {
  second = now else return false
  first = was else return true
  first.sender_id == second.sender_id
    and first.sent_at == second.sent_at
    and first.reason == second.reason
    and first.moves == second.moves
}

// Whether all that's new in a proposal is in the name of this user, and the department they head.
fn is_own_act(was: Proposal?, now: Proposal?, user_id: Str, headed: Text?) -> Bool {
  proposal = now else return true
  is_own_ending = match proposal.closing?.ending {
    some(:withdrawn) => proposal.sender_id == user_id
    some(:declined(head_id, department_id)) => head_id == user_id
      and department_id == headed
      and proposal.department_ids().has(department_id)
    else => true
  }

  is_own_ending
    and (was is not none or proposal.sender_id == user_id)
    and proposal.agreements.all(it => {
      (was is some(first) and first.agreements.has(it))
        or (it.user_id == user_id and it.department_id == headed)
    })
}

// The proposal with this id, if it's this change that makes it.
fn just_made(before: State, after: State, id: Str) -> Proposal? {
  proposal = try after.proposals.get(id)
  if proposal.is_made() and before.proposals.get(id)?.closing is none { proposal } else { none }
}

// Whether nothing but the phrase's week has changed, by a move of a proposal that's being made.
fn is_a_proposals_move(before: State, after: State, phrase_id: Str) -> Bool {
  before.phrases.get(phrase_id) is some(was)
    and after.phrases.get(phrase_id) is some(now)
    and was.department_id == now.department_id
    and was.wording == now.wording
    and was.links == now.links
    and is_being_sent_to(before, after, phrase_id, now.week)
}

fn is_being_sent_to(before: State, after: State, phrase_id: Str, to: Int?) -> Bool {
  claim result == any id: Text { makes_the_move(before, after, id, phrase_id, to) }

  after.proposals.all().keys().any(id => {
    just_made(before, after, id) is some(proposal)
      and proposal.moves.any(move => move.phrase_id == phrase_id and move.to == to)
  })
}

spec fn makes_the_move(before: State, after: State, id: Text, phrase_id: Text, to: Int?) -> Bool {
  before.proposals.row(id)?.closing is none
    and after.proposals.row(id) is some(proposal)
    and proposal.closing?.ending == :made
    and any move in proposal.moves { move.phrase_id == phrase_id and move.to == to }
}

// Each phrase that changes weeks is moved by one of its heads, or with an agreement that counts.
spec fn moves_only_by_consent(before: State, after: State, user_id: Text) -> Bool {
  every phrase_id: Text {
    if before.phrases.row(phrase_id) is some(was)
        and after.phrases.row(phrase_id) is some(now)
        and was.week != now.week {
      before.heads.row(user_id) == was.department_id or any id: Text {
        makes_the_move(before, after, id, phrase_id, now.week)
          and after.proposals.row(id) is some(proposal)
          and is_as_agreed(proposal, before, after)
      }
    }
  }
}

// Whether it's a move of a proposal that's being made, in the name of its department's head.
fn is_agreed_to(before: State, after: State, past: PastMove) -> Bool {
  past.proposal_id is some(id)
    and just_made(before, after, id) is some(proposal)
    and proposal.moves.any(move => {
      (move.russian, move.from, move.to) == (past.russian, past.from, past.to)
        and proposal.agreements.any(
          it => it.department_id == move.department_id and it.user_id == past.user_id
        )
    })
}

// This goes by what the change has really done to the weeks, and not by what was forecast.
fn is_made_as_agreed(proposal: Proposal, before: State, after: State) -> Bool {
  claim result == is_as_agreed(proposal, before, after)

  firsts = first_weeks(before.phrases)
  done = outlook_between(firsts, before.phrases, after.phrases, after.settings.limit)
  done.fits() and proposal.moves.all(move => {
    before.phrases.get(move.phrase_id) is some(was)
      and after.phrases.get(move.phrase_id) is some(now)
      and was.week == move.from
      and now.week == move.to
      and before.agreeing_head(proposal, was.department_id, done.shifts) is not none
  })
}

// Every move was made, no week was overfilled, and a head of each phrase's department had agreed to
// just the words whose first week changed.
pub spec fn is_as_agreed(proposal: Proposal, before: State, after: State) -> Bool {
  fits = overfills_no_week(before.phrases, after.phrases, after.settings.limit)
  fits and every move in proposal.moves {
    before.phrases.row(move.phrase_id) is some(was)
      and after.phrases.row(move.phrase_id) is some(now)
      and was.week == move.from
      and now.week == move.to
      and any it in proposal.agreements {
        it.department_id == was.department_id
          and before.heads.row(it.user_id) == was.department_id
          and are_the_changes(it.shifts, before.phrases, after.phrases)
      }
  }
}
