// Stand-ins for the store, for the tests that run no server.
import error
import server/saved_state { Tx }
import ./changes
import ./ownership { FilePath, Ownership }
import ./people { Person }
import ./quotas
import ./roster { Roster }
import ./state { Project, ProposalKey, State }

// Nobody is busy. `away` has names, separated by spaces.
pub data FakeRoster { table: Ownership, away: Text }

pub fn FakeRoster.new(take table: Ownership, away: Str = "") -> FakeRoster {
  FakeRoster { table, away }
}

pub FakeRoster is Roster {
  fn ownership(self) -> read Ownership { @table }
  fn load(self, _person: Str) -> Int { 0 }
  fn is_away(self, person: Str) -> Bool { @away.words().has(person) }
}

pub fn as_person(person: Str) -> Tx { saved_state.fake_tx(person, Moment.epoch()) }

// Makes a change as the store does, and returns whether the rules and the quotas allow it. One that
// fails or is refused leaves nothing behind.
pub fn accepts(
  edit state: State,
  by: Str,
  make_edit: fn(edit State, edit Tx) fails error.Error,
) -> Bool {
  var after = copy state, tx = as_person(by)
  make_edit(edit after, edit tx)
  saved_state.run_rules(state, after, edit tx)
  if tx.broken_rule is not none { return false }

  quotas.charge(state, edit after, tx)  // `run_rules` charged only a copy.
  state = after
  true
}

// Gives these people all of "kite", which Lea leads, and starts no sweep.
pub fn set_maintainers(edit state: State, maintainers: List<Person>) {
  ownership = Ownership { lead: "lea", folders: Map.of_pairs([("/", maintainers)]) }
  state.projects.put("kite", Project { ownership })
}

pub fn propose_a_file(edit state: State, tx: Tx) -> ProposalKey {
  changes.propose(edit state, tx, "kite", "Retry", "", Set.of<FilePath>(["a"]))
}
