// What decides who gets a file, besides the proposal itself.
import ./ownership { Ownership }

// This is a trait so that people are looked up only as they're needed. A table may name 1,000.
pub trait Roster {
  ownership(self) -> read Ownership

  // Counts the open proposals that a person is reviewing.
  load(self, person: Str) -> Int

  is_away(self, person: Str) -> Bool
}
