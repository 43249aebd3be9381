// Works out the most that a new ownership table can add to its project's open proposals. A sweep
// can't be refused partway, so the table pays for all of it when it's saved.
import ./ownership { Ownership }
import ./people { Person }
import ./proposal { Proposal }
import ./review { EntryNumber, Review, Status }
import ./state { State }

// These are bytes of memory, rounded up, and include the rows' places in the indexes.
const bytes_per_entry = 500
pub const bytes_per_reviewer = 500
const bytes_per_name = 50

// The bytes for each open proposal, by its number and its last entry.
pub type Costs = Map<(Int, EntryNumber), Int>

// This looks up every file, which is too slow to do inside a change.
pub fn measure(state: State, project: Str, ownership: Ownership) -> Costs {
  var costs: Costs = Map()
  for_each_open(state, project, (number, proposal) => {
    costs[(number, proposal.last_entry)] = cost_of(proposal.review, ownership)
  })

  costs
}

// A proposal that has come or changed since it was `measured` counts for the most that any table
// could add to it.
pub fn total(state: State, project: Str, measured: Costs) -> Int {
  var sum = 0
  for_each_open(state, project, (number, proposal) => {
    worst = bytes_per_entry + proposal.review.files.size * (bytes_per_reviewer + bytes_per_name)
    sum += measured.get((number, proposal.last_entry)) else worst
  })

  sum
}

fn for_each_open(state: State, project: Str, visit: fn(Int, Proposal)) {
  for key in state.proposals.all_with_key(it => it.status, (project, Status.open.name)).keys() {
    _ = state.proposals.read(key, proposal => visit(key.1, proposal))
  }
}

// This holds whoever is chosen, since who's busy or away may change before the sweep comes.
fn cost_of(review: Review, ownership: Ownership) -> Int {
  moving = review.files.filter(file => not review.may_stay(file, ownership))
  if moving.is_empty() { return 0 }

  // Files that have the same candidates all go to the same one.
  groups = Set.of(moving.map(file => ownership.reviewers_for(file.path, review.author)))
  var candidates = Set<Person>()
  for group in groups { candidates.extend(group) }

  bytes_per_entry
    + bytes_per_reviewer * min(groups.size, candidates.size)
    + bytes_per_name * moving.count(file => file.reviewer is none)
}
