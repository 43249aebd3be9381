// The four quotas on what a person stores, and the counting that they need. Every row is in memory,
// and once that's full, nobody can write.
import bytes
import server/http { Request, Response, SignedIn }
import server/saved_state { Tx }
import ./people { Person }
import ./proposal { Proposal }
import ./state { database, Entry, ProposalKey, State }
import ./table_cost

const max_projects_per_lead = 100
const max_daily_entries = 2_000
const max_daily_bytes = 50_000_000
const max_daily_table_bytes = 50_000_000

// The store keeps only the key of a longer one.
pub const max_kept_reply = 1 << 20

// The store keeps a hash of the key, so its length doesn't matter.
const bytes_per_key = 500

// A person's day starts with their first change after the last one has ended.
pub data Usage {
  since: Moment,
  bytes: Int = 0,
  // What their tables add to proposals is kept apart, since other people decide how much that is.
  table_bytes: Int = 0,
}

// Refuses a change that would take its sender past a quota.
pub fn enforce(before: State, after: State, edit tx: Tx) {
  tx.guard_rule(
    "a person leads a limited number of projects",
    after.projects.count_by(it => it.lead, tx.user_id) <= max_projects_per_lead,
    message: "You lead too many projects.",
  )

  tx.guard_rule(
    "a person writes a limited number of entries a day",
    has_room_for_entries(before, after, tx.now),
    message: "You have written too much in the last 24 hours.",
  )

  // Someone whose quota is spent may still go away or come back, even under a key.
  usage = after.usage.get(tx.user_id)
  tx.guard_rule(
    "a person stores a limited number of bytes a day",
    touches_no_project(before, after) or (usage?.bytes else 0) <= max_daily_bytes,
    message: "You have stored too much today.",
  )

  // Only a new table adds to this count, so nothing else is refused for it.
  tx.guard_rule(
    "a person's tables add a limited number of bytes a day to proposals",
    (usage?.table_bytes else 0) <= max_daily_table_bytes,
    message: "Your tables would add too much to open proposals today.",
  )
}

// Whose daily entries this is one of. Closing someone else's proposal is free, or spam could use up
// a maintainer's.
pub fn counts_against(entry: Entry) -> Person? {
  if entry.event is :moved(:close) and not entry.is_close_by_author { none } else { entry.by }
}

fn has_room_for_entries(before: State, after: State, now: Moment) -> Bool {
  after.entries.all_new_values(before.entries, counts_against, by => {
    writer = by else return true
    last_day = after.entries.all_by(it => it.writer).under(writer).after((writer, now - 24h))
    last_day.count() <= max_daily_entries
  })
}

fn touches_no_project(before: State, after: State) -> Bool {
  after.projects.all_changes(before.projects, (_, _, _) => false)
    and after.proposals.all_changes(before.proposals, (_, _, _) => false)
    and after.entries.all_changes(before.entries, (_, _, _) => false)
    and after.sweeps.all_changes(before.sweeps, (_, _, _) => false)
}

// Makes a route's change, and counts what the store keeps for its idempotency key. That isn't in
// the State, so `charge` can't see it.
pub inline fn write(
  request: Request,
  caller: SignedIn<Text>,
  change: saved_state.Edit<State, Response>,
) -> Response {
  // This fails for a key that's sent twice, which the store refuses in its own words.
  has_key = (request.header_bytes("idempotency-key") is not none) catch _ { true }
  database.write(request, caller, (state, tx) => {
    reply = change(edit state, edit tx)
    if has_key {
      update(edit state, tx, usage => usage.bytes += bytes_kept_for(reply))
    }

    reply
  })
}

fn bytes_kept_for(reply: Response) -> Int {
  body = reply.bytes() else panic("a write's reply isn't a stream")
  bytes_per_key + if body.size <= max_kept_reply { body.size } else { 0 }
}

// Counts a change against its sender. Removing something gives nothing back.
pub fn charge(before: State, edit after: State, tx: Tx) {
  // A step of a sweep is made by nobody, and its table has paid for it.
  if tx.user_id == "" { return }

  // A table may give each file a reviewer of its own. Counting that much keeps one person's day of
  // proposals from costing the lead more than a day of tables.
  files_added = Int(after.proposals.total_change(before.proposals, row => row.review.files.size))
  added = bytes_added(before, after)
  update(edit after, tx, usage => {
    usage.bytes += max(added, 0)
    usage.bytes += max(files_added, 0) * table_cost.bytes_per_reviewer
  })
}

// A move may bring a new table to its proposal, which that table has paid for. `charge` will count
// the bytes of both, so this corrects the count to those of the move alone.
pub fn excuse(edit state: State, tx: Tx, by_table: Int, by_move: Int) {
  update(edit state, tx, usage => usage.bytes += max(by_move, 0) - max(by_table + by_move, 0))
}

// The bytes that saving this proposal and its entry would add, which may be negative.
pub fn growth(state: State, key: ProposalKey, proposal: Proposal, entry: Entry) -> Int {
  was = state.proposals.read(key, row => size_of(row)) else panic("proposals are never removed")
  size_of(proposal) - was + size_of(entry)
}

// `cost` is the most that the table can add to proposals.
pub fn charge_for_table(edit state: State, tx: Tx, cost: Int) {
  update(edit state, tx, usage => usage.table_bytes += cost)
}

// Changes the sender's Usage for today.
fn update(edit state: State, tx: Tx, change: fn(edit Usage)) {
  var usage = match state.usage.get(tx.user_id) {
    some(today) if today.since <= tx.now < today.since + 24h => today
    else => Usage { since: tx.now }
  }

  change(edit usage)
  state.usage.put(tx.user_id, usage)
}

fn bytes_added(before: State, after: State) -> Int {
  // A new table won't compile until it's listed here. `away` can't outgrow the accounts.
  State { projects, proposals, entries, sweeps: _, away: _, usage: _ } = after

  Int(
    projects.total_change(before.projects, row => size_of(row))
      + proposals.total_change(before.proposals, row => size_of(row))
      + entries.total_change(before.entries, row => size_of(row))
  )
}

fn size_of<Row: Owned>(row: Row) -> Int {
  bytes.memory_size(row) else panic("a row holds only plain data")
}
