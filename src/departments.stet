// The hotel's departments. Only an admin can call an export that takes `Staff`.
import calls { Edit, Seen }
import text_search
import unicode
import server/backend { Staff, Tx, User }
import ./account
import ./rows
import ./state { State }

pub type DepartmentName = rows.DepartmentName

// `heads` has their names.
pub data Department { key id: Text, name: DepartmentName, color: Int, heads: List<Text> }

export query list(_: User, db: State) -> List<Department> { all(db) }

pub fn all(db: State) -> List<Department> {
  db.departments.all().map(row => shown(db, row.key(), row.value()))
}

fn shown(db: State, id: Str, saved: rows.Department) -> Department {
  heads = head_ids(db, id).map(user_id => account.name_of(db, user_id))
  Department { id, name: saved.name, color: saved.color, heads }
}

fn head_ids(db: State, id: Str) -> List<Text> {
  db.heads.all().keys().filter(user_id => db.heads.get(user_id) == id)
}

pub fn find(db: State, id: Str) -> rows.Department {
  db.departments.get(id) else fail calls.not_found("That department has been removed.")
}

export mutation add(_: Staff, edit db: State, edit tx: Tx, name: DepartmentName) -> Text {
  id = tx.new_id()
  check_name_is_free(db, id, name)
  color = least_used_color(db)
  db.departments.insert(id, rows.Department { name, color })
  id
}

export mutation rename(
  _: Staff,
  edit db: State,
  id: Text,
  change: Edit<DepartmentName>,
) -> DepartmentName {
  saved = find(db, id)
  name = change.over(saved.name)
  check_name_is_free(db, id, name)
  db.departments.put(id, rows.Department { ..saved, name })
  name
}

export mutation remove(_: Staff, edit db: State, seen: Seen<Department>) {
  id = seen.value.id
  seen.check_unchanged(shown(db, id, find(db, id)))
  if db.phrases.count_by(it => it.department, id) > 0 {
    fail calls.invalid("A department that has phrases can't be removed.")
  }

  for user_id in head_ids(db, id) { db.heads.remove(user_id) }
  db.departments.remove(id)
}

fn check_name_is_free(db: State, id: Str, name: Str) {
  for row in db.departments.all() {
    if row.key() != id and name_key(row.value().name) == name_key(name) {
      fail calls.invalid("There's already a department with that name.", field: "name")
    }
  }
}

fn name_key(name: Str) -> Text { text_search.fold(unicode.trim(name)) }

fn least_used_color(db: State) -> rows.Color {
  used = db.departments.all().map(row => row.value().color)
  var best: rows.Color = 1
  for color in 2..=rows.color_count {
    if used.count(it => it == color) < used.count(it => it == best) { best = color }
  }

  best
}
