// What a new ownership table does to a review.
part of review

// Finds new reviewers for the files whose own no longer maintain them. Whoever gains a file has to
// review again. Returns whether any file changed hands.
pub fn Review.reassign(edit self, entry: EntryNumber, roster: any Roster) -> Bool {
  claim if @status is :open { @follows(roster.ownership()) }
  claim every was in old @files {
    any file in @files { file.path == was.path }
  }

  claim every file in @files { (old self).has_path(file.path) }

  claim every file in @files {
    if file.reviewer is some(person) and @has_approved(person) {
      (old @files).has(file) and (old self).has_approved(person)
    }
  }

  claim every file in @files { (old @files).has(file) or @spares_those_away(file, roster) }

  claim @moves_only_misplaced_files(old self, roster.ownership())
  claim @keeps_approvals_without_new_files(old self)
  claim @keeps_threads_of_those_who_stay(old self)
  claim @dates_new_files(old self, entry)
  claim @blames_new_duties_on(entry, old self)
  claim identical(@objectors, old @objectors)
  claim if (old self).follows(roster.ownership()) { not result }
  claim result or identical(self, old self)

  if @status is not :open { return false }
  misplaced = @files.filter(file => not @may_stay(file, roster.ownership()))
  if misplaced.is_empty() { return false }

  moved = @assign(misplaced.map(file => file.path), Map(), Set(), roster)
  kept = @files.filter(file => @may_stay(file, roster.ownership()))
  @set_files(kept + moved, reviewers_of(moved), entry)
  true
}

pub fn Review.may_stay(self, file: File, ownership: Ownership) -> Bool {
  claim result == @is_well_placed(file, ownership)

  candidates = ownership.reviewers_for(file.path, @author)
  if file.reviewer is some(person) { candidates.has(person) } else { candidates.is_empty() }
}

// A file stays with its reviewer for as long as they may review it.
pub spec fn Review.moves_only_misplaced_files(self, earlier: Review, ownership: Ownership) -> Bool {
  every file in earlier.files {
    if earlier.is_well_placed(file, ownership) { @files.has(file) }
  }
}

// A reviewer who stays on keeps their approval, unless they're given a file that wasn't theirs.
pub spec fn Review.keeps_approvals_without_new_files(self, earlier: Review) -> Bool {
  every person: Person {
    has_gained = any file in @files {
      file.reviewer == person
        and any was in earlier.files { was.path == file.path and was.reviewer != person }
    }

    if earlier.has_approved(person) and @reviewers.has(person) and not has_gained {
      @has_approved(person)
    }
  }
}

// Whoever has gained a file has to have seen `entry` before they approve.
pub spec fn Review.dates_new_files(self, earlier: Review, entry: Int) -> Bool {
  every file in @files {
    if file.reviewer is some(person) and not earlier.files.has(file) {
      @files_changed_in(person) is some(changed) and changed == entry
    }
  }
}
