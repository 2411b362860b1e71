// The tutor sets the limit and the calendar, and marks weeks as taught.
import calls { Edit, Seen }
import server/backend { Tx, User }
import ./access
import ./course
import ./rows { Lesson, Settings }
import ./state { State }

// A lower limit may leave weeks over it. They're flagged, and their heads choose what to postpone.
// allow(mass-assignment): The tutor is meant to set all of the settings.
export mutation change_settings(user: User, edit db: State, change: Edit<Settings>) -> Settings {
  access.check_tutor(user, "change the course's settings")
  settings = change.over(db.settings)
  needed = max(db.lessons.size, db.last_used_week())
  if settings.week_count < needed {
    fail calls.invalid(
      "Week {needed} is in use, so the course can't end before it.",
      field: "week_count",
    )
  }

  db.settings = settings
  settings
}

// A week as the tutor saw it. Marking is final, so this has all that it locks in. `words` has each
// phrase's words in turn.
pub data Sheet { week: Int, limit: Int, phrases: List<course.Phrase>, words: List<course.Word> }

fn sheet(db: State, user: User, week: Int) -> Sheet {
  phrases = db.phrases
    .all_with_key(it => it.week, week)
    .map(row => course.shown_phrase(db, user, row.key(), row.value()))
  words = phrases
    .flat_map(phrase => phrase.word_ids)
    .map(id => course.shown_word(id, db.words.get(id) else panic("a phrase's words exist")))
  Sheet { week, limit: db.settings.limit, phrases, words }
}

export mutation mark_taught(user: User, edit db: State, edit tx: Tx, seen: Seen<Sheet>) {
  access.check_tutor(user, "mark a week as taught")
  (week, next) = (seen.value.week, db.lessons.size + 1)
  if db.calendar().why_missing(week) is some(why) { fail calls.invalid(why) }
  if week < next {
    fail calls.invalid("Week {week} has already been marked as taught.")
  }

  if week > next {
    fail calls.invalid("Weeks are taught in order, so mark week {next} first.")
  }

  seen.check_unchanged(
    sheet(db, user, week),
    "Week {week} has just changed. Look at it again before you mark it.",
  )

  (count, limit) = (db.new_word_count(week), db.settings.limit)
  if count > limit {
    fail calls.invalid("Week {week} has {count} new words, and the limit is {limit}.")
  }

  db.lessons.push(Lesson { marked_at: tx.now, limit })
}
