// These tests break each rule in `State.rules` on purpose. The routes never do, so nothing else
// would notice if a rule were weakened or removed.
import ./fakes { accepts, FakeRoster }

// Returns whether the rules let `user_id` make this edit, starting from a State in which Lea leads
// one project, and Zed has posted one proposal to it.
fn is_allowed(user_id: Str, make_edit: fn(edit State)) -> Bool {
  var state = State {}
  add_project(edit state, "kite", "lea")
  add_proposal(edit state, 1)
  add_entry(edit state, 1, 1, "zed")
  accepts(edit state, user_id, (it, _) => make_edit(edit it))
}

fn add_project(edit state: State, name: Str, lead: Str) {
  state.projects.put(name, Project { ownership: Ownership { lead } })
}

fn add_proposal(edit state: State, number: Int, title: Str = "Retry") {
  (paths, ownership) = (Set.of<FilePath>(["a"]), Ownership { lead: "lea" })
  proposal = Proposal("zed", title, paths, Moment.epoch(), FakeRoster(ownership))
  state.proposals.put(("kite", number), proposal)
}

fn add_entry(edit state: State, proposal: Int, number: Int, by: Str, age: Duration = 0s) {
  entry = Entry { by, at: Moment.epoch() - age, event: :proposed, text: "" }
  state.entries.put(("kite", proposal, number), entry)
}

test "only its lead sets up a project" {
  expect is_allowed("bob", state => add_project(edit state, "other", "bob"))
  expect not is_allowed("bob", state => add_project(edit state, "other", "lea"))
  expect not is_allowed("bob", state => add_project(edit state, "kite", "bob"))
}

test "each change to a proposal is in its discussion" {
  expect not is_allowed("zed", state => add_proposal(edit state, 1, title: "Another"))
  expect not is_allowed("zed", state => state.proposals.remove(("kite", 1)))
  expect not is_allowed("zed", state => add_proposal(edit state, 2))
  expect is_allowed("zed", state => {
    add_proposal(edit state, 2)
    add_entry(edit state, 2, 1, "zed")
  })
}

test "an entry is never changed, even by its writer" {
  expect not is_allowed("zed", state => state.entries.remove(("kite", 1, 1)))
  expect not is_allowed("zed", state => add_entry(edit state, 1, 1, "zed", age: 1h))
}

test "nobody writes in another's name" {
  expect is_allowed("bob", state => add_entry(edit state, 1, 2, "bob"))
  expect not is_allowed("bob", state => add_entry(edit state, 1, 2, "zed"))

  unsigned = Entry { by: none, at: Moment.epoch(), event: :reassigned, text: "" }
  expect is_allowed("", state => state.entries.put(("kite", 1, 2), unsigned))
  forged = each(Entry { ..unsigned, by: "zed" }, Entry { ..unsigned, event: :moved(:close) })
  expect not is_allowed("bob", state => state.entries.put(("kite", 1, 2), forged))
}

test "nobody says whether another is away" {
  expect is_allowed("bob", state => state.away.put("bob", Absence {}))
  expect not is_allowed(each("lea", ""), state => state.away.put("bob", Absence {}))
}
