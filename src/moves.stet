// Department heads place their phrases in weeks, postpone them, and take them out again.
import calls { Seen }
import server/backend { Tx, User }
import ../share/syllabus { Effects }
import ./access
import ./account
import ./rows { PastMove, Phrase, WeekNumber }
import ./state { State }

// A move as the head was shown it. `from` or `to` is none for the waiting list.
pub data Move { phrase_id: Text, russian: Text, from: Int?, to: Int?, effects: Effects }

export mutation make(user: User, edit db: State, edit tx: Tx, seen: Seen<Move>) {
  Move { phrase_id, to, .. } = seen.value
  saved = access.phrase(db, user, phrase_id, :change)
  before = state.first_weeks(db.phrases)
  if to is some(week) {
    place(edit db, phrase_id, saved, open_week(db, week))
  } else {
    db.phrases.put(phrase_id, Phrase { ..saved, week: none })
  }

  // A refusal here undoes the move.
  effects =
    syllabus.effects(before, state.first_weeks(db.phrases), saved.word_ids(), db.settings.limit)
  seen.check_unchanged(
    Move { phrase_id, russian: saved.wording.russian, from: saved.week, to, effects },
    "The course has just changed. Look at what this move would do now, and then try again.",
  )

  past = PastMove {
    at: tx.now,
    user_id: user.id,
    russian: saved.wording.russian,
    from: saved.week,
    to,
    handed_to: other_weeks(effects, to),
  }

  if to != saved.week { db.history.insert(tx.new_id(), past) }
}

fn other_weeks(effects: Effects, destination: Int?) -> List<Int> {
  var weeks = List<Int>()
  for shift in effects.shifts {
    if shift.to is some(week) and week != destination and not weeks.has(week) { weeks.push(week) }
  }

  weeks.sorted()
}

fn open_week(db: State, week: Int) -> WeekNumber {
  if week < 1 or week > db.settings.week_count {
    fail calls.invalid("The course has no week {week}.")
  }

  if db.is_taught(week) {
    fail calls.forbidden("Week {week} has been taught, so it can't be changed.")
  }

  week
}

// A phrase that adds no words always fits, even in a week that's over the limit.
fn place(edit db: State, id: Str, saved: Phrase, week: WeekNumber) {
  if saved.links.is_empty() {
    fail calls.invalid("The tutor has to link this phrase before it can go in a week.")
  }

  count_before = db.new_word_count(week)
  db.phrases.put(id, Phrase { ..saved, week })
  (count, limit) = (db.new_word_count(week), db.settings.limit)
  if count > max(limit, count_before) {
    fail calls.invalid("Week {week} would have {count} new words, and the limit is {limit}.")
  }
}

pub data RecentMove {
  key id: Text,
  at: Moment,
  mover: Text,
  russian: Text,
  from: Int?,
  to: Int?,
  handed_to: List<Int>,
}

const recent_count = 6

export query recent(_: User, db: State) -> List<RecentMove> {
  db.history.all().reversed().limit(recent_count).map(row => {
    PastMove { at, user_id, russian, from, to, handed_to } = row.value()
    RecentMove {
      id: row.key(),
      at,
      mover: account.name_of(db, user_id),
      russian,
      from,
      to,
      handed_to,
    }
  })
}
