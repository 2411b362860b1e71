// Department heads place their phrases in weeks, postpone them, and take them out again.
import calls { Seen }
import server/backend { Tx, User }
import ../share/proposing { max_moves }
import ../share/refusals
import ../share/syllabus { Effects }
import ./access
import ./account
import ./rows { PastMove, Phrase, WeekNumber }
import ./state { Phrases, State }

// A move as the head was shown it. `from` or `to` is none for the waiting list.
pub data Move { phrase_id: Text, russian: Text, from: Int?, to: Int?, effects: Effects }

export mutation make(user: User, edit db: State, edit tx: Tx, seen: Seen<Move>) {
  // The phrase goes from where it was shown to where it was sent, and no other phrase changes.
  claim if succeeds {
    (old db).phrases.row(seen.value.phrase_id)?.week == seen.value.from
      and is_moved((old db).phrases, db.phrases, seen.value.phrase_id, seen.value.to)
  }

  // It does nothing to any week that the head wasn't shown.
  claim if succeeds {
    syllabus.are_the_effects(
      seen.value.effects,
      state.first_weeks((old db).phrases),
      state.first_weeks(db.phrases),
      db.settings.limit,
    )
  }

  Move { phrase_id, to, .. } = seen.value
  saved = access.phrase(db, user, phrase_id, :change)
  before = state.first_weeks(db.phrases)
  if to is some(week) {
    place(edit db, phrase_id, saved, open_week(db, week))
  } else {
    db.phrases.put(phrase_id, Phrase { ..saved, week: none })
  }

  // A refusal here undoes the move.
  (after, words) = (state.first_weeks(db.phrases), saved.word_ids())
  prove is_moved((old db).phrases, db.phrases, phrase_id, to)
  proof one_row_is_one_move((old db).phrases, db.phrases, phrase_id, saved, to)
  effects = syllabus.effects(before, after, words, db.settings.limit)
  seen.check_unchanged(
    Move { phrase_id, russian: saved.wording.russian, from: saved.week, to, effects },
    "The course has just changed. Look at what this move would do now, and then try again.",
  )

  past = PastMove {
    at: tx.now,
    user_id: user.id,
    russian: saved.wording.russian,
    from: saved.week,
    to,
    handed_to: syllabus.other_weeks(effects.shifts, to),
  }

  if to != saved.week { db.history.insert(tx.new_id(), past) }
}

spec fn is_moved(before: Phrases, after: Phrases, id: Text, to: Int?) -> Bool {
  after.differs_only_at(before, id)
    and before.row(id) is some(was)
    and after.row(id) is some(now)
    and now.week == to
    and now.links == was.links
    and now.wording == was.wording
    and now.department_id == was.department_id
}

proof fn one_row_is_one_move(before: Phrases, after: Phrases, id: Text, saved: Phrase, to: Int?) {
  require before.row(id) == saved and is_moved(before, after, id, to)
  claim syllabus.is_one_move(state.first_weeks(before), state.first_weeks(after), saved.word_ids())

  passage = syllabus.Passage { words: saved.word_ids(), from: saved.week, to }
  (was, now) = (state.first_weeks(before), state.first_weeks(after))
  prove every word: Text {
    every week: Int { passage.explains(was, now, word, week) }
  } by {
    prove syllabus.is_known_by(was, word, week) == state.is_met_by(before, word, week)
    prove syllabus.is_known_by(now, word, week) == state.is_met_by(after, word, week)
  }

  syllabus.a_passage_is_one_move(was, now, passage)
}

fn open_week(db: State, week: Int) -> WeekNumber {
  claim succeeds == (db.lessons.size < week <= db.settings.week_count)
  claim if succeeds { result == week }

  if db.calendar().why_missing(week) is some(why) { fail calls.invalid(why) }
  if db.calendar().why_taught(week) is some(why) { fail calls.forbidden(why) }
  week
}

// A phrase that adds no words always fits, even in a week that's over the limit.
fn place(edit db: State, id: Str, saved: Phrase, week: WeekNumber) {
  // The store's rule would hold if every move were refused, so this says which are let through.
  claim succeeds
    == (not saved.links.is_empty()
      and state.introduced(db.phrases, week).size()
        <= max(db.settings.limit, state.introduced((old db).phrases, week).size()))

  if saved.links.is_empty() { fail calls.invalid(refusals.unlinked_phrase) }
  count_before = db.new_word_count(week)
  db.phrases.put(id, Phrase { ..saved, week })
  (count, limit) = (db.new_word_count(week), db.settings.limit)
  if count > max(limit, count_before) {
    fail calls.invalid("Week {week} would have {count} new words, and the limit is {limit}.")
  }
}

pub data RecentMove {
  key id: Text,
  at: Moment,
  mover: Text,
  russian: Text,
  from: Int?,
  to: Int?,
  handed_to: List<Int>,
  is_proposed: Bool,
}

const recent_count = 6

// A proposal's moves are shown all together, even if that makes the list longer.
export query recent(_: User, db: State) -> List<RecentMove> {
  latest = db.history.all().reversed().limit(recent_count + max_moves).to_list()
  cut_id = latest.get(recent_count - 1)?.1.proposal_id
  var shown = List<RecentMove>()
  for (id, past) in latest {
    PastMove { at, user_id, russian, from, to, handed_to, proposal_id } = past
    if shown.size >= recent_count and (proposal_id is none or proposal_id != cut_id) { break }
    shown.push(RecentMove {
      id,
      at,
      mover: account.name_of(db, user_id),
      russian,
      from,
      to,
      handed_to,
      is_proposed: proposal_id is not none,
    })
  }

  shown
}
