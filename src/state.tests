// These tests break each rule in `State.rules` on purpose. The mutations never do, so nothing else
// would notice if a rule were weakened or removed.

fn sample_state() -> State {
  var sample = State {}
  sample.departments.insert("spa", Department { name: "Spa", color: 1 })
  sample
}

table role_of(user_id: Str) -> Role {
  "admin" => :admin
  "tutor" => :tutor
  else    => :member
}

// Returns the name of the rule that stops `user_id` from making this edit, or none if none does.
fn broken_rule(user_id: Str, make_edit: fn(edit State)) -> Text? {
  before = sample_state()
  var after = copy before, tx = saved_state.fake_tx(user_id, Moment.epoch(), role_of(user_id).rank)
  make_edit(edit after)
  saved_state.run_rules(before, after, edit tx)
  tx.broken_rule.map(rule => "{rule.text()}")
}

test "only an admin sets someone else's name" {
  expect broken_rule(each("ann", "admin"), db => db.names.put("ann", "Ann")) is none
  expect broken_rule(each("bo", "tutor"), db => db.names.put("ann", "Ann"))
    == "only an admin sets someone else's name"
}

test "only an admin changes the departments and their heads" {
  bar = Department { name: "Bar", color: 2 }
  expect broken_rule("admin", db => db.departments.put("bar", bar)) is none
  expect broken_rule(each("ann", "tutor"), db => db.departments.put("bar", bar))
    == "only an admin changes the departments and their heads"
  expect broken_rule(each("ann", "tutor"), db => db.heads.put("cy", "spa"))
    == "only an admin changes the departments and their heads"
}
