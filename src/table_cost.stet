// Works out the most that a new ownership table can add to its project's open proposals. A sweep
// can't be refused partway, so the table pays for all of it when it's saved.
import ./ownership { Ownership }
import ./people { Person }
import ./review { EntryNumber, Review, Status }
import ./state { State }

// These are bytes of memory, rounded up, and include the rows' places in the indexes.
const bytes_per_entry = 500
pub const bytes_per_reviewer = 500
const bytes_per_name = 50

// The bytes for each open proposal, by its number and its last entry.
pub type Costs = Map<(Int, EntryNumber), Int>

// `known` is an earlier result for the same table. It spares the proposals that haven't changed.
pub fn of_proposals(state: State, project: Str, ownership: Ownership, known: Costs) -> Costs {
  var costs: Costs = Map()
  for key in state.proposals.all_with_key(it => it.status, (project, Status.open.name)).keys() {
    (version, cost) = state.proposals.read(key, proposal => {
      seen = (key.1, proposal.last_entry)
      (seen, known.get(seen) else of_review(proposal.review, ownership))
    }) else panic("an index lists only rows that are there")

    costs[version] = cost
  }

  costs
}

// This holds whoever is chosen, since who's busy or away may change before the sweep comes.
fn of_review(review: Review, ownership: Ownership) -> Int {
  moving = review.files.filter(file => not review.may_stay(file, ownership))
  if moving.is_empty() { return 0 }

  // Files that have the same candidates all go to the same one.
  groups = Set.of(moving.map(file => ownership.reviewers_for(file.path, review.author)))
  var candidates = Set<Person>()
  for group in groups { candidates.extend(group) }

  bytes_per_entry
    + bytes_per_reviewer * min(groups.size, candidates.size)
    + bytes_per_name * moving.count(file => file.reviewer is none)
}
