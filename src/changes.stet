// The changes that are made to proposals. Each saves the proposal together with an entry in its
// discussion.
import error
import server/saved_state { Tx }
import ./ownership { FilePath }
import ./proposal { Move, Proposal }
import ./state { Entry, ProposalKey, State }

// Returns the new proposal's key. Each project numbers its own from 1.
pub fn propose(
  edit state: State,
  tx: Tx,
  project: Str,
  title: Str,
  text: Str,
  paths: Set<FilePath>,
) -> ProposalKey {
  ownership = error.found(state.projects.get(project)).ownership
  proposal = Proposal(tx.user_id, title, paths, tx.now, ownership, person => load(state, person))
  key: ProposalKey = (project, state.proposals.count_under(project) + 1)
  save(edit state, key, proposal, Entry { by: tx.user_id, at: tx.now, event: :proposed, text })
  key
}

// Returns the proposal as the move leaves it.
pub fn make_move(edit state: State, tx: Tx, key: ProposalKey, move: Move, text: Str) -> Proposal {
  ownership = error.found(state.projects.get(key.0)).ownership
  var proposal = error.found(state.proposals.get(key))
  proposal.apply(tx.user_id, move, tx.now, ownership, person => load(state, person)) catch refusal {
    fail error.new(refusal.status, "{refusal.message}", code: "{refusal}")
  }

  save(edit state, key, proposal, Entry { by: tx.user_id, at: tx.now, event: :moved(move), text })
  proposal
}

fn load(state: State, person: Str) -> Int { state.proposals.count_by(it => it.reviewer, person) }

fn save(edit state: State, key: ProposalKey, take proposal: Proposal, take entry: Entry) {
  state.entries.insert((key.0, key.1, proposal.last_entry), entry)
  state.proposals.put(key, proposal)
}
