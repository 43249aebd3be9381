// Stand-ins for the store, for the tests that run no server.
import ./ownership { Ownership }
import ./roster { Roster }

// Nobody is busy. `away` has names, separated by spaces.
pub data FakeRoster { table: Ownership, away: Text }

pub fn FakeRoster.new(take table: Ownership, away: Str = "") -> FakeRoster {
  FakeRoster { table, away }
}

pub FakeRoster is Roster {
  fn ownership(self) -> read Ownership { @table }
  fn load(self, _person: Str) -> Int { 0 }
  fn is_away(self, person: Str) -> Bool { @away.words().has(person) }
}
