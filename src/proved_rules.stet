// Rules about how the stored proposals may change. `State.rules` has every route and job prove
// them, including any that are added later. They never run, so they can look at every row.
import ./ownership { Ownership }
import ./people { Person }
import ./review { Review, Revision }
import ./state { ProposalKey, State }

// Nothing is merged without the approvals that the project's table asks for at that moment.
pub spec fn merges_are_approved(before: State, after: State) -> Bool {
  every key: ProposalKey {
    was_merged = before.proposals.row(key) is some(was) and was.review.status is :merged
    if after.proposals.row(key) is some(proposal)
        and proposal.review.status is :merged
        and not was_merged {
      before.projects.row(key.0) is some(project)
        and is_fully_approved(proposal.review, project.ownership)
    }
  }
}

spec fn is_fully_approved(review: Review, ownership: Ownership) -> Bool {
  every file in review.files {
    if any person: Person { ownership.may_review(person, file.path, review.author) } {
      file.reviewer is some(reviewer)
        and ownership.may_review(reviewer, file.path, review.author)
        and review.has_approved(reviewer)
    }
  }
}

// Whatever starts or changes a review leaves it in line with the project's own table.
pub spec fn reviews_follow_the_table(before: State, after: State) -> Bool {
  every key: ProposalKey {
    if after.proposals.row(key) is some(proposal)
        and not (before.proposals.row(key) is some(was)
          and identical(proposal.review, was.review)) {
      before.projects.row(key.0) is some(project) and proposal.review.follows(project.ownership)
    }
  }
}

// Nobody else's change makes a file count as approved by a person.
pub spec fn approvals_are_not_forged(before: State, after: State, by: Str) -> Bool {
  every key: ProposalKey {
    if after.proposals.row(key) is some(proposal) {
      every file in proposal.review.files {
        if file.reviewer is some(person) and person != by and proposal.review.has_approved(person) {
          before.proposals.row(key) is some(was)
            and was.review.files.has(file)
            and was.review.has_approved(person)
        }
      }
    }
  }
}

// Unless the table has moved a file, only a revision, their own objection, or a handover to them or
// of all their files, costs a person their approval.
pub spec fn approvals_are_not_lost(before: State, after: State) -> Bool {
  every key: ProposalKey {
    if before.proposals.row(key) is some(was)
        and after.proposals.row(key) is some(proposal)
        and before.projects.row(key.0) is some(project)
        and was.review.follows(project.ownership) {
      every person: Person {
        if was.review.has_approved(person) and not proposal.review.has_approved(person) {
          proposal.last_entry > was.last_entry
            and after.entries.row((key.0, key.1, proposal.last_entry)) is some(entry)
            and match entry.event {
              :moved(:object) => entry.by == person
              :moved(:revise(changed, removed)) =>
                proposal.review.is_affected(person, was.review, Revision { changed, removed })
              :moved(:hand_over(from, to)) =>
                person == to or (person == from and not proposal.review.reviewers.has(from))
              else => false
            }
        }
      }
    }
  }
}

// Whoever's objection is saved becomes an objector, and stays one. So does whoever takes over from
// an objector, and nobody else.
pub spec fn objectors_are_remembered(before: State, after: State, by: Str) -> Bool {
  every key: ProposalKey {
    if after.proposals.row(key) is some(proposal) {
      every person: Person {
        has_objected = before.proposals.row(key) is some(was) and was.review.objectors.has(person)
        entry_key = (key.0, key.1, proposal.last_entry)
        objects_now = person == by
          and before.entries.row(entry_key) is none
          and after.entries.row(entry_key) is some(entry)
          and entry.event is :moved(:object)
        takes_over_now = before.entries.row(entry_key) is none
          and after.entries.row(entry_key) is some(entry)
          and entry.event is :moved(:hand_over(from, to))
          and person == to
          and before.proposals.row(key) is some(was)
          and was.review.objectors.has(from)
        proposal.review.objectors.has(person) == (has_objected or objects_now or takes_over_now)
      }
    }
  }
}

// A new file that an objector may review never goes to someone who hasn't objected.
pub spec fn objectors_are_not_shed(before: State, after: State) -> Bool {
  every key: ProposalKey {
    if before.proposals.row(key) is some(was)
        and after.proposals.row(key) is some(proposal)
        and before.projects.row(key.0) is some(project) {
      every file in proposal.review.files {
        every objector, _ in was.review.objectors {
          if not was.review.has_path(file.path)
              and project.ownership.may_review(objector, file.path, was.review.author) {
            file.reviewer is some(person) and was.review.objectors.has(person)
          }
        }
      }
    }
  }
}

// An objector who has handed over gets no new file that one who hasn't may review. This leaves out
// a change in which a new table moves files first.
pub spec fn handovers_are_not_undone(before: State, after: State) -> Bool {
  every key: ProposalKey {
    if before.proposals.row(key) is some(was)
        and after.proposals.row(key) is some(proposal)
        and before.projects.row(key.0) is some(project)
        and was.review.follows(project.ownership) {
      proposal.review.undoes_no_handover(was.review, project.ownership)
    }
  }
}

// Whoever a proposal's or a revision's entry asks for gets each new file that they may review,
// unless they're away, or an objector who's ahead of them may review it.
pub spec fn names_are_honored(before: State, after: State) -> Bool {
  every key: ProposalKey {
    if after.proposals.row(key) is some(proposal)
        and before.projects.row(key.0) is some(project)
        and before.entries.row((key.0, key.1, proposal.last_entry)) is none
        and after.entries.row((key.0, key.1, proposal.last_entry)) is some(entry)
        and entry.event is :proposed | :moved(:revise(_, _))
        and entry.asked_for is some(asked)
        and before.away.row(asked) is none {
      every file in proposal.review.files {
        is_taken = before.proposals.row(key) is some(was)
          and (was.review.has_path(file.path)
            or has_objector_ahead(was.review, asked, file.path, project.ownership))
        if project.ownership.may_review(asked, file.path, proposal.review.author) {
          file.reviewer == asked or is_taken
        }
      }
    }
  }
}

// An objector is ahead of anyone who isn't one, and of one who has handed over, unless they have
// too. A table that has yet to be applied may give them a file, which would end their own handover.
spec fn has_objector_ahead(review: Review, asked: Str, path: Str, ownership: Ownership) -> Bool {
  any objector, _ in review.objectors {
    stays_out = review.handed_over.has(objector) and review.follows(ownership)
    objector != asked
      and ownership.may_review(objector, path, review.author)
      and (not review.objectors.has(asked) or (review.handed_over.has(asked) and not stays_out))
  }
}

// Whoever it asks for, a revision moves no file. This leaves out a change in which a new table
// moves files first.
pub spec fn revisions_move_no_file(before: State, after: State) -> Bool {
  every key: ProposalKey {
    if before.proposals.row(key) is some(was)
        and after.proposals.row(key) is some(proposal)
        and before.projects.row(key.0) is some(project)
        and was.review.follows(project.ownership)
        and after.entries.row((key.0, key.1, proposal.last_entry)) is some(entry)
        and entry.event is :moved(:revise(_, _)) {
      proposal.review.moves_no_file(was.review)
    }
  }
}

// Nobody who's away gains a file that someone present may review, unless they're an objector and
// the file is new.
pub spec fn those_away_are_spared(before: State, after: State) -> Bool {
  every key: ProposalKey {
    if after.proposals.row(key) is some(proposal) and before.projects.row(key.0) is some(project) {
      every file in proposal.review.files {
        if file.reviewer is some(reviewer) and before.away.row(reviewer) is not none {
          is_theirs = before.proposals.row(key) is some(was)
            and (was.review.files.has(file)
              or (was.review.objectors.has(reviewer) and not was.review.has_path(file.path)))
          is_theirs or every person: Person {
            if project.ownership.may_review(person, file.path, proposal.review.author) {
              before.away.row(person) is not none
            }
          }
        }
      }
    }
  }
}

// A change in which someone goes away or comes back leaves every proposal as it was.
pub spec fn going_away_moves_nothing(before: State, after: State) -> Bool {
  every person: Person {
    if (before.away.row(person) is none) != (after.away.row(person) is none) {
      every key: ProposalKey {
        identical(after.proposals.row(key), before.proposals.row(key))
      }
    }
  }
}

// A handover settles no objection, approves nothing, and moves just the files that it should. This
// leaves out a change in which a new table moves files first.
pub spec fn handovers_only_move_work(before: State, after: State) -> Bool {
  every key: ProposalKey {
    if before.proposals.row(key) is some(was)
        and after.proposals.row(key) is some(proposal)
        and before.projects.row(key.0) is some(project)
        and was.review.follows(project.ownership)
        and proposal.last_entry > was.last_entry
        and after.entries.row((key.0, key.1, proposal.last_entry)) is some(entry)
        and entry.event is :moved(:hand_over(from, to)) {
      proposal.review.hands_over_files(was.review, from, to, project.ownership)
        and proposal.review.keeps_objections(was.review)
        and every person: Person {
          if proposal.review.has_approved(person) {
            was.review.has_approved(person) and person != to
          }
        }
    }
  }
}

// A proposal's author is the one who posted it, and nobody else takes a file out of it.
pub spec fn authors_are_not_forged(before: State, after: State, by: Str) -> Bool {
  every key: ProposalKey {
    if after.proposals.row(key) is some(proposal) {
      match before.proposals.row(key) {
        some(was) => proposal.review.author == was.review.author
          and (by == was.review.author
            or every file in was.review.files { proposal.review.has_path(file.path) })
        none => proposal.review.author == by
      }
    }
  }
}

// Everyone's time starts at 0, and no change adds to it or takes from it.
pub spec fn time_is_kept(before: State, after: State, now: Moment) -> Bool {
  every key: ProposalKey {
    if after.proposals.row(key) is some(proposal) {
      every person: Person {
        earlier = if before.proposals.row(key) is some(was) {
          was.waits.of(person).total(now)
        } else {
          0s
        }

        proposal.waits.of(person).total(now) == earlier
      }
    }
  }
}

// A change that ends with a comment leaves every turn, approval and stopwatch as it was.
pub spec fn comments_change_nothing(before: State, after: State) -> Bool {
  every key: ProposalKey {
    if before.proposals.row(key) is some(was)
        and after.proposals.row(key) is some(proposal)
        and after.entries.row((key.0, key.1, proposal.last_entry)) is some(entry)
        and entry.event is :moved(:comment) {
      identical(proposal.review, was.review) and identical(proposal.waits, was.waits)
    }
  }
}

// A proposal is never removed, and once it's merged or closed, its review stays as it is.
pub spec fn endings_are_final(before: State, after: State) -> Bool {
  every key: ProposalKey {
    if before.proposals.row(key) is some(was) {
      after.proposals.row(key) is some(proposal)
        and (was.review.status is :open or identical(proposal.review, was.review))
    }
  }
}

// The sweep starts from the first proposal, even if an earlier one was partway through.
pub spec fn new_tables_start_a_sweep(before: State, after: State, now: Moment) -> Bool {
  every name: Text {
    if before.projects.row(name) is some(was)
        and after.projects.row(name) is some(project)
        and not identical(project.ownership, was.ownership) {
      after.sweeps.row(name) is some(sweep) and sweep.after == 0 and sweep.due <= now
    }
  }
}

pub spec fn projects_keep_their_leads(before: State, after: State) -> Bool {
  every name: Text {
    if before.projects.row(name) is some(was) {
      after.projects.row(name) is some(project) and project.ownership.lead == was.ownership.lead
    }
  }
}
