// Approving a proposal, and ending it by a merge or a close.
part of review

// `seen` is the latest entry that the reviewer had read, so that a revision which arrives just
// before the approval isn't approved unseen.
pub fn Review.approve(edit self, by: Str, seen: EntryNumber, entry: EntryNumber) {
  claim succeeds
    == (old @status is :open
      and (old self).files_changed_in(by) is some(changed)
      and changed <= seen < entry)
  claim if succeeds {
    @has_approved(by) and seen >= (old @reviewers)[by].files_changed_in
  }

  claim every other: Person {
    other == by or @has_approved(other) == (old self).has_approved(other)
  }

  claim if (old self).has_threads_in_order() { @has_threads_in_order() }

  @check_open()
  reviewer = @reviewers.get(by) else fail Refusal.not_reviewer
  if seen >= entry { fail Refusal.no_such_entry }
  if seen < reviewer.files_changed_in { fail Refusal.files_changed }

  @reviewers[by].has_approved = true
  @threads.retain(thread => not (thread.kind is :objection and thread.by == by))
  @last_move = entry
}

pub fn Review.merge(edit self, by: Str, lead: Str) {
  claim if succeeds { @threads.is_empty() }
  claim if succeeds {
    every file in @files {
      if file.reviewer is some(person) { @has_approved(person) }
    }
  }

  @check_may_finish(by, lead)
  if not @is_ready() { fail Refusal.not_ready }
  @status = :merged
}

pub fn Review.close(edit self, by: Str, lead: Str) {
  @check_may_finish(by, lead)
  @status = :closed
}

fn Review.check_may_finish(self, by: Str, lead: Str) {
  @check_open()
  if not @involves(by) and by != lead { fail Refusal.bystander }
}

pub spec fn Review.approvals_cover_no_new_files(self, earlier: Review) -> Bool {
  every file in @files {
    if file.reviewer is some(person) and @has_approved(person) { earlier.files.has(file) }
  }
}
