// The changes that are made to proposals. Each saves the proposal together with an entry in its
// discussion.
import error
import server/saved_state { Tx }
import ./ownership { FilePath, Ownership }
import ./people { Person }
import ./proposal { Move, Proposal }
import ./quotas
import ./review { Status }
import ./roster { Roster }
import ./state { Entry, Project, ProposalKey, SavedMove, State, Sweep }
import ./table_cost { Costs }

type StoredRoster { state: read State, table: read Ownership }

StoredRoster is Roster {
  fn ownership(self) -> read Ownership { @table }
  fn load(self, person: Str) -> Int { @state.proposals.count_by(it => it.reviewer, person) }
  fn is_away(self, person: Str) -> Bool { @state.away.has(person) }
}

// Returns the new proposal's key. Each project numbers its own from 1.
pub fn propose(
  edit state: State,
  tx: Tx,
  project: Str,
  title: Str,
  text: Str,
  paths: Set<FilePath>,
  asked_for: Person? = none,
) -> ProposalKey {
  table = error.found(state.projects.get(project)).ownership
  proposal = Proposal(tx.user_id, title, paths, tx.now, StoredRoster { state, table }, asked_for)
  key: ProposalKey = (project, state.proposals.count_under(project) + 1)
  if state.proposals.has(key) { panic("proposals are numbered without gaps") }
  entry = Entry { by: tx.user_id, at: tx.now, event: :proposed, text, asked_for }
  save(edit state, key, proposal, entry)
  key
}

// Returns the proposal as the move leaves it.
pub fn make_move(edit state: State, tx: Tx, key: ProposalKey, move: Move, text: Str) -> Proposal {
  table = error.found(state.projects.get(key.0)).ownership
  var proposal = error.found(state.proposals.get(key))

  // The sweep may not have got here yet, and a maintainer who was removed mustn't act meanwhile.
  var by_table = 0
  if move is not :comment
      and reassign(edit proposal, tx.now, StoredRoster { state, table }) is some(reassignment) {
    by_table = quotas.growth(state, key, proposal, reassignment)
    save(edit state, key, proposal, reassignment)
  }

  proposal.apply(tx.user_id, move, tx.now, StoredRoster { state, table }) catch refusal {
    fail error.new(refusal.status, "{refusal.message}", code: "{refusal}")
  }

  entry = Entry {
    by: tx.user_id,
    at: tx.now,
    event: :moved(SavedMove(move)),
    text,
    asked_for: if move is :revise(revision) { revision.asked_for } else { none },
    is_close_by_author: move is :close and tx.user_id == proposal.review.author,
  }

  if by_table != 0 {
    by_move = quotas.growth(state, key, proposal, entry)
    quotas.excuse(edit state, tx, by_table, by_move)
  }

  save(edit state, key, proposal, entry)
  proposal
}

// Saves a project's new table, and starts the Sweep that takes it to the open proposals.
pub fn set_table(edit state: State, tx: Tx, name: Str, take project: Project, measured: Costs) {
  cost = table_cost.total(state, name, measured)
  quotas.charge_for_table(edit state, tx, cost)
  state.projects.put(name, project)
  state.sweeps.put(name, Sweep { due: tx.now })
}

// One step of a project's Sweep. Other writers wait for a step, so it takes just one proposal.
pub fn sweep(edit state: State, edit tx: Tx, project: Str) {
  Sweep { due, after } = state.sweeps.get(project) else panic("a row that's due is there")
  open = state.proposals.all_with_key(it => it.status, (project, Status.open.name))
  [key] =
    open.after(some((project, after))).limit(1).keys() else return state.sweeps.remove(project)

  table = (state.projects.get(key.0) else panic("projects are never removed")).ownership
  var proposal = state.proposals.get(key) else panic("proposals are never removed")
  if reassign(edit proposal, tx.now, StoredRoster { state, table }) is some(entry) {
    save(edit state, key, proposal, entry)
  }

  state.sweeps.put(project, Sweep { due: due + 1ms, after: key.1 })
}

// Brings the proposal into line with the table. If that moves a file, it returns the entry to save.
fn reassign(edit proposal: Proposal, now: Moment, roster: StoredRoster) -> Entry? {
  if not proposal.reassign(now, roster) { return none }

  text = "Files changed hands, because the ownership table changed."
  Entry { by: none, at: now, event: :reassigned, text }
}

fn save(edit state: State, key: ProposalKey, take proposal: Proposal, take entry: Entry) {
  state.entries.insert((key.0, key.1, proposal.last_entry), entry)
  state.proposals.put(key, proposal)
}
