// Rules about how the stored proposals may change. `State.rules` has every route and job prove
// them, including any that are added later. They never run, so they can look at every row.
import ./ownership { Ownership }
import ./people { Person }
import ./review { Review }
import ./state { ProposalKey, State }

// Nothing is merged without the approvals that the project's table asks for at that moment.
pub spec fn merges_are_approved(before: State, after: State) -> Bool {
  every key: ProposalKey {
    was_merged = before.proposals.row(key) is some(was) and was.review.status is :merged
    if after.proposals.row(key) is some(proposal)
        and proposal.review.status is :merged
        and not was_merged {
      before.projects.row(key.0) is some(project)
        and is_fully_approved(proposal.review, project.ownership)
    }
  }
}

spec fn is_fully_approved(review: Review, ownership: Ownership) -> Bool {
  every file in review.files {
    if any person: Person { ownership.may_review(person, file.path, review.author) } {
      file.reviewer is some(reviewer)
        and ownership.may_review(reviewer, file.path, review.author)
        and review.has_approved(reviewer)
    }
  }
}
