// These tests break each rule in `State.rules` on purpose. The mutations never do, so nothing else
// would notice if a rule were weakened or removed.

// Returns whether the rules let `user_id` make this edit. Lee and Max are leaders.
fn is_allowed(before: State, user_id: Str, make_edit: fn(edit State)) -> Bool {
  role = if user_id is "lee" | "max" { Role.leader } else { Role.responder }
  var after = copy before, tx = saved_state.fake_tx(user_id, Moment.epoch(), role.rank())
  make_edit(edit after)
  saved_state.run_rules(before, after, edit tx)
  tx.broken_rule is none
}

test "only a leader can set someone else's name" {
  expect is_allowed(State {}, each("ann", "lee"), db => db.names.put("ann", "Ann"))
  expect not is_allowed(State {}, "bo", db => db.names.put("ann", "Ann"))
}

fn write_scenario(edit db: State, author_id: Str, owner: Str) {
  db.scenarios.put((author_id, "1"), Private(owner, Scenario { title: "Outage" }))
}

test "a leader writes only their own scenarios" {
  var before = State {}
  expect is_allowed(before, "lee", db => write_scenario(edit db, "lee", "lee"))
  expect not is_allowed(before, "ann", db => write_scenario(edit db, "ann", "ann"))
  expect not is_allowed(before, "max", db => write_scenario(edit db, "lee", "max"))
  expect not is_allowed(before, "max", db => write_scenario(edit db, "max", "lee"))
  write_scenario(edit before, "lee", "lee")
  expect not is_allowed(before, "max", db => db.scenarios.remove(("lee", "1")))
}
