// Department heads add, reword and delete their phrases.
import calls { Edit, Seen }
import server/backend { Tx, User }
import ../share/russian
import ./access
import ./course
import ./departments
import ./former_links
import ./rows { Phrase, Wording }
import ./state { State }

// A new phrase waits for the tutor to link it.
export mutation add(
  user: User,
  edit db: State,
  edit tx: Tx,
  department_id: Text,
  wording: Wording,
) -> Text {
  access.check_heads(db, user, department_id)
  _ = departments.find(db, department_id)
  check_stress(wording)
  check_not_repeated(db, department_id, wording)
  id = tx.new_id()
  db.phrases.insert(id, Phrase { department_id, wording })
  id
}

// If its Russian words change, the links no longer describe it, so it goes back to the tutor.
export mutation reword(user: User, edit db: State, id: Text, change: Edit<Wording>) -> Wording {
  saved = access.phrase(db, user, id, :change)
  wording = change.over(saved.wording)
  if wording.russian != saved.wording.russian { check_stress(wording) }
  if not say_the_same(wording, saved.wording) {
    check_not_repeated(db, saved.department_id, wording)
  }

  if have_same_words(wording, saved.wording) {
    db.phrases.put(id, Phrase { ..saved, wording })
    return wording
  }

  if saved.week is some(week) {
    fail calls.invalid(
      "Move this phrase out of week {week} before you change its words.",
      field: "russian",
    )
  }

  former_links.note_change(edit db.former_links, id, saved.links, [])
  db.phrases.put(id, Phrase { department_id: saved.department_id, wording })
  wording
}

// Only a waiting phrase can go, since it's the move out of its week that shows what others lose.
export mutation delete(user: User, edit db: State, seen: Seen<course.Phrase>) {
  id = seen.value.id
  saved = access.phrase(db, user, id, :change)
  seen.check_unchanged(course.shown_phrase(db, user, id, saved))
  if saved.week is some(week) {
    fail calls.invalid("Move this phrase out of week {week} before you delete it.")
  }

  former_links.forget_phrase(edit db.former_links, id)
  db.phrases.remove(id)
}

fn check_stress(wording: Wording) {
  if russian.has_separate_stress(wording.russian) {
    fail calls.invalid(
      "Take out the \u{b4} sign, which would cut its word in two.",
      field: "russian",
    )
  }
}

// Two departments may need the same phrase, and the second then gets it free.
fn check_not_repeated(db: State, department_id: Str, wording: Wording) {
  others = db.phrases.all_with_key(it => it.department, department_id).values()
  if others.any(other => say_the_same(other.wording, wording)) {
    fail calls.invalid("Your department already has that phrase.", field: "russian")
  }
}

fn say_the_same(first: Wording, second: Wording) -> Bool {
  russian.saying(first.russian) == russian.saying(second.russian)
}

fn have_same_words(first: Wording, second: Wording) -> Bool {
  russian.phrase_key(first.russian) == russian.phrase_key(second.russian)
}
