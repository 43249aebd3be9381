// These tests break each rule in `State.rules` on purpose. The routes never do, so nothing else
// would notice if a rule were weakened or removed.

// Returns whether the rules let `user_id` make this edit, starting from a State in which Lea leads
// one project.
fn is_allowed(user_id: Str, make_edit: fn(edit State)) -> Bool {
  var before = State {}
  add_project(edit before, "kite", "lea")
  var after = copy before, tx = saved_state.fake_tx(user_id, Moment.epoch())
  make_edit(edit after)
  saved_state.run_rules(before, after, edit tx)
  tx.broken_rule is none
}

fn add_project(edit state: State, name: Str, lead: Str) {
  state.projects.put(name, Project { ownership: Ownership { lead } })
}

test "only its lead sets up a project" {
  expect is_allowed("bo", state => add_project(edit state, "other", "bo"))
  expect not is_allowed("bo", state => add_project(edit state, "other", "lea"))
  expect not is_allowed("bo", state => add_project(edit state, "kite", "bo"))
}

test "a person leads at most 100 projects" {
  expect is_allowed("lea", state => for i in 1..100 { add_project(edit state, "p{i}", "lea") })
  expect not is_allowed("lea", state => for i in 1..101 { add_project(edit state, "p{i}", "lea") })
}
