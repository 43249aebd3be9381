// Counts the memory that each person's changes take in a day. Every row is in memory, and once
// that's full, nobody can write.
import bytes
import server/http { Request, Response, SignedIn }
import server/saved_state { Tx }
import ./people { Person }
import ./state { database, State }

pub const max_daily_bytes = 50_000_000

// The store keeps only the key of a longer one.
pub const max_kept_reply = 1 << 20

// The store keeps a hash of the key, so its length doesn't matter.
const bytes_per_key = 500

// A person's day starts with their first change after the last one has ended.
pub data Usage { since: Moment, bytes: Int = 0 }

// Makes a route's change, and counts what the store keeps for its idempotency key. That isn't in
// the State, so `charge` can't see it.
pub inline fn write(
  request: Request,
  caller: SignedIn<Text>,
  change: saved_state.Edit<State, Response>,
) -> Response {
  has_key = request.header_bytes("idempotency-key") is not none
  database.write(request, caller, (state, tx) => {
    reply = change(edit state, edit tx)
    if has_key { add(edit state, tx.user_id, tx.now, bytes_kept_for(reply)) }
    reply
  })
}

fn bytes_kept_for(reply: Response) -> Int {
  body = reply.bytes() else panic("a write's reply isn't a stream")
  bytes_per_key + if body.size <= max_kept_reply { body.size } else { 0 }
}

pub fn charge(before: State, edit after: State, tx: Tx) {
  payer = payer_of(before, after, tx) else return
  add(edit after, payer, tx.now, max(bytes_added(before, after), 0))
}

fn add(edit state: State, payer: Str, now: Moment, size: Int) {
  var usage = match state.usage.get(payer) {
    some(today) if today.since <= now < today.since + 24h => today
    else => Usage { since: now }
  }

  usage.bytes += size
  state.usage.put(payer, usage)
}

// A step of a sweep is made by nobody, so it counts against the lead whose table started it.
fn payer_of(before: State, after: State, tx: Tx) -> Person? {
  if tx.user_id != "" { return tx.user_id }

  var lead: Person? = none
  _ = after.sweeps.all_changes(before.sweeps, (project, _, _) => {
    lead = after.projects.read(project, it => it.ownership.lead)
    true
  })

  lead
}

fn bytes_added(before: State, after: State) -> Int {
  // A new table won't compile until it's listed here. `away` can't outgrow the accounts.
  State { projects, proposals, entries, sweeps: _, away: _, usage: _ } = after

  Int(
    projects.total_change(before.projects, row => size_of(row))
      + proposals.total_change(before.proposals, row => size_of(row))
      + entries.total_change(before.entries, row => size_of(row))
  )
}

fn size_of<Row: Owned>(row: Row) -> Int {
  bytes.memory_size(row) else panic("a row holds only plain data")
}
