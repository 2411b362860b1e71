// Who may do what. Everyone who is signed in may read the whole course, so these are about changes.
// The page is sent the same answers, so it offers only what the server would allow.
//
// The store's rules would hold even if everyone were refused, so the claims here also say who is
// let through.
import calls
import server/backend { User }
import ./roles { Role }
import ./rows { Phrase, Proposal, Word }
import ./state { State }

// `department_id` is the one that they head. An admin can stand in for the tutor.
pub data Rights { department_id: Text?, is_tutor: Bool, is_admin: Bool, may_propose: Bool }

pub fn rights(db: State, user: User) -> Rights {
  claim result.department_id == db.heads.row(user.id)
  claim result.is_tutor == (user.role >= Role.tutor.rank)
  claim result.is_admin == (user.role >= Role.admin.rank)
  claim result.may_propose == (result.is_tutor or result.department_id is not none)

  Rights {
    department_id: db.heads.get(user.id),
    is_tutor: is_tutor(user),
    is_admin: user.role >= Role.admin.rank,
    may_propose: is_tutor(user) or db.heads.has(user.id),
  }
}

fn is_tutor(user: User) -> Bool { user.role >= Role.tutor.rank }

// `task` completes the sentence "Only the tutor can …".
pub fn check_tutor(user: User, task: Str) {
  claim succeeds == (user.role >= Role.tutor.rank)

  if not is_tutor(user) { fail calls.forbidden("Only the tutor can {task}.") }
}

pub fn check_heads(db: State, user: User, department_id: Str) {
  claim succeeds == (db.heads.row(user.id) == department_id)

  if db.heads.get(user.id) != department_id {
    fail calls.forbidden("Only a department's heads can add its phrases.")
  }
}

// To change a phrase is to reword, move or delete it.
pub type PhraseAction = change | link

pub spec fn may(db: State, user: User, saved: Phrase, action: PhraseAction) -> Bool {
  is_their_job = match action {
    :change => db.heads.row(user.id) == saved.department_id
    :link => user.role >= Role.tutor.rank
  }

  is_their_job and not db.is_taught(saved.week)
}

// Returns why `user` may not do this to the phrase, or none if they may.
pub fn phrase_refusal(db: State, user: User, saved: Phrase, action: PhraseAction) -> Text? {
  claim (result is none) == may(db, user, saved, action)

  if action is :change and db.heads.get(user.id) != saved.department_id {
    return "Only a department's heads can change its phrases."
  }

  if action is :link and not is_tutor(user) {
    return "Only the tutor can link a phrase to its words."
  }

  if db.is_taught(saved.week) {
    return "That phrase's week has been taught, so it can't be changed."
  }

  none
}

// Returns the phrase if `user` may do this to it. Otherwise the page shows why they may not.
pub fn phrase(db: State, user: User, id: Str, action: PhraseAction) -> Phrase {
  claim succeeds == (db.phrases.row(id) is some(found) and may(db, user, found, action))
  claim if succeeds { db.phrases.row(id) == result }

  saved = db.phrases.get(id) else fail calls.not_found("That phrase has been deleted.")
  if phrase_refusal(db, user, saved, action) is some(reason) { fail calls.forbidden(reason) }
  saved
}

pub fn word_to_change(db: State, user: User, id: Str) -> Word {
  claim succeeds
    == (user.role >= Role.tutor.rank
      and db.words.row(id) is not none
      and not db.has_taught_word(id))

  check_tutor(user, "change the vocabulary")
  if db.has_taught_word(id) {
    fail calls.forbidden("That word has been taught, so it can't be changed.")
  }

  db.words.get(id) else fail calls.not_found("That word has been deleted.")
}

// ## Proposals

pub fn check_may_propose(db: State, user: User) {
  claim succeeds == (user.role >= Role.tutor.rank or db.heads.row(user.id) is not none)

  if not rights(db, user).may_propose {
    fail calls.forbidden("Only a head or the tutor can send a proposal.")
  }
}

// The department that `user` heads, if the proposal would move one of its phrases.
pub fn department_in(db: State, user: User, proposal: Proposal) -> Text? {
  claim every id: Text {
    (result == id)
      == (db.heads.row(user.id) == id and any move in proposal.moves { move.department_id == id })
  }

  headed = try db.heads.get(user.id)
  if proposal.department_ids().has(headed) { headed } else { none }
}

// To answer a proposal is to agree to it or decline it.
pub type ProposalAction = answer | withdraw

pub spec fn has_a_say(db: State, user: User, saved: Proposal, action: ProposalAction) -> Bool {
  is_theirs = match action {
    :answer => any move in saved.moves { db.heads.row(user.id) == move.department_id }
    :withdraw => saved.sender_id == user.id
  }

  is_theirs and saved.closing is none
}

// Returns why `user` may not do this to the proposal, or none if they may.
pub fn proposal_refusal(db: State, user: User, saved: Proposal, action: ProposalAction) -> Text? {
  claim (result is none) == has_a_say(db, user, saved, action)

  if action is :answer and department_in(db, user, saved) is none {
    return "Only the heads of the departments whose phrases would move can answer a proposal."
  }

  if action is :withdraw and saved.sender_id != user.id {
    return "Only its sender can withdraw a proposal."
  }

  if saved.closing is not none { return "That proposal has closed." }
  none
}

// Returns the proposal if `user` may do this to it. Otherwise the page shows why they may not.
pub fn proposal(db: State, user: User, id: Str, action: ProposalAction) -> Proposal {
  claim succeeds == (db.proposals.row(id) is some(found) and has_a_say(db, user, found, action))
  claim if succeeds { db.proposals.row(id) == result }

  saved = db.proposals.get(id) else fail calls.not_found("There's no such proposal.")
  if proposal_refusal(db, user, saved, action) is some(reason) { fail calls.forbidden(reason) }
  saved
}
