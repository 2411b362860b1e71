// The hotel's departments. Only an admin can call an export that takes `Staff`.
import calls
import text_search
import unicode
import server/backend { Staff, Tx, User }
import ./state { State }

pub type DepartmentName = state.DepartmentName

pub data Department { key id: Text, name: DepartmentName, color: Int }

export query list(_: User, db: State) -> List<Department> {
  db.departments.all().map(row => shown(row.key(), row.value()))
}

fn shown(id: Str, saved: state.Department) -> Department {
  Department { id, name: saved.name, color: saved.color }
}

export mutation add(_: Staff, edit db: State, edit tx: Tx, name: DepartmentName) -> Text {
  id = tx.new_id()
  check_name_is_free(db, id, name)
  color = least_used_color(db)
  db.departments.insert(id, state.Department { name, color })
  id
}

fn check_name_is_free(db: State, id: Str, name: Str) {
  for row in db.departments.all() {
    if row.key() != id and name_key(row.value().name) == name_key(name) {
      fail calls.invalid("There's already a department with that name.", field: "name")
    }
  }
}

fn name_key(name: Str) -> Text { text_search.fold(unicode.trim(name)) }

fn least_used_color(db: State) -> state.Color {
  used = db.departments.all().map(row => row.value().color)
  var best: state.Color = 1
  for color in 2..=state.color_count {
    if used.count(it => it == color) < used.count(it => it == best) { best = color }
  }

  best
}
