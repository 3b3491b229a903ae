// These tests break each rule in `State.rules` on purpose. The mutations never do, so nothing else
// would notice if a rule were weakened or removed.

const painters = Profile { name: "Painters", color: :pink, work: "Paint", allowance: 24 }

fn starting_state() -> State {
  var db = State {}
  db.crews.insert("painters", SavedCrew { profile: painters })
  db
}

// Returns whether the rules let Pat, in this role, make the edit.
fn is_allowed(role: Role, make_edit: fn(edit State)) -> Bool {
  before = starting_state()
  var after = copy before, tx = saved_state.fake_tx("pat", Moment.epoch() + 100m, role.rank)
  make_edit(edit after)
  saved_state.run_rules(before, after, edit tx)
  tx.broken_rule is none
}

test "only the office sets someone else's name" {
  expect is_allowed(:crew, db => db.names.put("pat", "Patricia"))
  expect not is_allowed(each(Role.crew, Role.display), db => db.names.put("cleo", "Cleo"))
  expect is_allowed(:office, db => db.names.put("cleo", "Cleo"))
}

test "only the manager changes a crew, and none is removed" {
  generous = SavedCrew { profile: Profile { ..painters, allowance: 99 } }
  expect is_allowed(:manager, db => db.crews.put("painters", generous))
  expect not is_allowed(:office, db => db.crews.put("painters", generous))
  expect not is_allowed(:manager, db => db.crews.remove("painters"))
}

test "only the office puts someone on a crew" {
  expect is_allowed(:office, db => db.memberships.put("cleo", "painters"))
  expect not is_allowed(:crew, db => db.memberships.put("cleo", "painters"))
}
