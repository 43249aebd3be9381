// Counts the memory that each person's changes take in a day. Every row is in memory, and once
// that's full, nobody can write.
import bytes
import server/saved_state { Tx }
import ./state { State }

pub const max_daily_bytes = 50_000_000

// A person's day starts with their first change after the last one has ended.
pub data Usage { since: Moment, bytes: Int = 0 }

pub fn charge(before: State, edit after: State, tx: Tx) {
  // A sweep's steps are made by nobody.
  if tx.user_id == "" { return }

  var usage = match after.usage.get(tx.user_id) {
    some(today) if today.since <= tx.now < today.since + 24h => today
    else => Usage { since: tx.now }
  }

  usage.bytes += max(bytes_added(before, after), 0)
  after.usage.put(tx.user_id, usage)
}

fn bytes_added(before: State, after: State) -> Int {
  // A new table won't compile until it's listed here.
  State { projects, proposals, entries, sweeps: _, usage: _ } = after

  Int(
    projects.total_change(before.projects, row => size_of(row))
      + proposals.total_change(before.proposals, row => size_of(row))
      + entries.total_change(before.entries, row => size_of(row))
  )
}

fn size_of<Row: Owned>(row: Row) -> Int {
  bytes.memory_size(row) else panic("a row holds only plain data")
}
