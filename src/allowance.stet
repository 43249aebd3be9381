// Counts the memory that each person's changes take in a day. Every row is in memory, and once
// that's full, nobody can write.
import bytes
import server/saved_state { Tx }
import ./people { Person }
import ./state { State }

pub const max_daily_bytes = 50_000_000

// A person's day starts with their first change after the last one has ended.
pub data Usage { since: Moment, bytes: Int = 0 }

pub fn charge(before: State, edit after: State, tx: Tx) {
  payer = payer_of(before, after, tx) else return
  var usage = match after.usage.get(payer) {
    some(today) if today.since <= tx.now < today.since + 24h => today
    else => Usage { since: tx.now }
  }

  usage.bytes += max(bytes_added(before, after), 0)
  after.usage.put(payer, usage)
}

// A step of a sweep is made by nobody, so it counts against the lead whose table started it.
fn payer_of(before: State, after: State, tx: Tx) -> Person? {
  if tx.user_id != "" { return tx.user_id }

  var lead: Person? = none
  _ = after.sweeps.all_changes(before.sweeps, (project, _, _) => {
    lead = after.projects.read(project, it => it.ownership.lead)
    true
  })

  lead
}

fn bytes_added(before: State, after: State) -> Int {
  // A new table won't compile until it's listed here. `away` can't outgrow the accounts.
  State { projects, proposals, entries, sweeps: _, away: _, usage: _ } = after

  Int(
    projects.total_change(before.projects, row => size_of(row))
      + proposals.total_change(before.proposals, row => size_of(row))
      + entries.total_change(before.entries, row => size_of(row))
  )
}

fn size_of<Row: Owned>(row: Row) -> Int {
  bytes.memory_size(row) else panic("a row holds only plain data")
}
