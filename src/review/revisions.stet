// Revisions, by which the author edits, adds and removes files.
part of review

pub data Revision {
  changed: Set<FilePath> = Set(),  // The files that were edited or added.
  removed: Set<FilePath> = Set(),  // The files that the proposal no longer touches.
  asked_for: Person? = none,       // The reviewer whom the author wants for the added files.
}

// Those who review the revision's files start again, which settles their objections.
pub fn Review.revise(
  edit self,
  by: Str,
  revision: Revision,
  entry: EntryNumber,
  roster: any Roster,
) {
  claim if fails { identical(self, old self) }
  claim succeeds
    == (old @status is :open and by == old @author and (old self).can_be_revised(revision))
  claim if succeeds { @keeps_unaffected_approvals(old self, revision) }
  claim @approvals_cover_no_new_files(old self)
  claim @blames_new_duties_on(entry, old self)
  claim identical(@objectors, old @objectors)
  claim if (old self).has_threads_in_order() { @has_threads_in_order() }

  claim if succeeds {
    every thread: Thread {
      is_settled = thread.kind is :objection and @is_affected(thread.by, old self, revision)
      @threads.has(thread)
        == ((old @threads).has(thread) and @involves_both(thread) and not is_settled)
    }
  }

  claim if succeeds {
    every person, reviewer in @reviewers {
      if @is_affected(person, old self, revision) {
        reviewer.files_changed_in == entry
      } else {
        reviewer.files_changed_in == (old self).files_changed_in(person)
      }
    }
  }

  // No file slips out of the review or changes hands, and a new one goes to a maintainer.
  claim if succeeds {
    every file in old @files { revision.removed.has(file.path) or @files.has(file) }
  }

  claim if succeeds {
    every path in revision.changed {
      any file in @files { file.path == path }
    }
  }

  claim if succeeds {
    every file in @files {
      (old @files).has(file) or @is_well_placed(file, roster.ownership())
    }
  }

  claim @moves_no_file(old self)
  claim @undoes_no_handover(old self, roster.ownership())
  claim @remembers_who_handed_over(old self)
  claim @gives_new_files_as_asked(old self, revision.asked_for, roster)
  claim @gives_new_files_to_objectors(old self, revision, roster)
  claim @passes_over_those_away(old self, roster)

  @check_open()
  if by != @author { fail Refusal.not_author }
  Revision { changed, removed, asked_for } = revision
  touched = @files.filter(file => changed.has(file.path) or removed.has(file.path))
  ranks = @rank_objectors(removed, roster)
  paths = @added_paths(revision)
  added = @assign(paths, ranks, reviewers_of(touched), roster, asked_for)
  prove every file in added { @goes_as_asked(file, asked_for, roster) }
  prove every file in added { @passes_over_no_objector(file, revision, roster) }

  prove every file in added {
    is_objectors = file.reviewer is some(person) and @objectors.has(person)
    not @has_path(file.path) and (is_objectors or @spares_those_away(file, roster))
  }

  files = (@files + added).filter(file => not removed.has(file.path))
  recalled = reviewers_of(@files.filter(file => removed.has(file.path)))
    .union(reviewers_of(files.filter(file => changed.has(file.path))))

  @threads.retain(thread => not (thread.kind is :objection and recalled.has(thread.by)))
  @set_files(files, recalled, entry)
  prove every person: Person {
    recalled.has(person) == @is_affected(person, old self, revision)
  }
}

// Returns the paths that a revision adds to the proposal, or fails if it makes no sense.
fn Review.added_paths(self, revision: Revision) -> List<FilePath> {
  claim succeeds == @can_be_revised(revision)
  claim if succeeds {
    every path in revision.changed {
      not revision.removed.has(path) and (result.has(path) or @has_path(path))
    }
  }

  claim if succeeds {
    every path in result { revision.changed.has(path) and not @has_path(path) }
  }

  Revision { changed, removed, .. } = revision
  present = Set.of(@files.map(file => file.path))
  prove every path: FilePath { present.has(path) == @has_path(path) }
  if changed.is_empty() and removed.is_empty() { fail Refusal.nothing_changed }
  if not present.has_all(removed) or changed.has_any(removed) { fail Refusal.cannot_be_removed }

  added = changed.keys().filter(path => not present.has(path))
  prove added.size == changed.keys().count(path => not @has_path(path))
  if not (1 <= @files.size + added.size - removed.size <= max_files) { fail Refusal.file_count }
  added
}

pub spec fn Review.can_be_revised(self, revision: Revision) -> Bool {
  opaque  // Its callers only need to know that two calls agree.
  Revision { changed, removed, .. } = revision
  added = changed.keys().count(path => not @has_path(path))
  changed.size + removed.size > 0
    and 1 <= @files.size + added - removed.size <= 1_000
    and every path in removed { @has_path(path) and not changed.has(path) }
}

pub spec fn Review.moves_no_file(self, earlier: Review) -> Bool {
  every file in @files { earlier.files.has(file) or not earlier.has_path(file.path) }
}

// Those who have approved are just those who had, and none of whose files the revision touched.
pub spec fn Review.keeps_unaffected_approvals(self, earlier: Review, revision: Revision) -> Bool {
  every person: Person {
    @has_approved(person)
      == (earlier.has_approved(person) and not @is_affected(person, earlier, revision))
  }
}

pub spec fn Review.is_affected(self, person: Str, earlier: Review, revision: Revision) -> Bool {
  earlier.reviews_any(person, revision.removed) or @reviews_any(person, revision.changed)
}

spec fn Review.reviews_any(self, person: Str, paths: Set<FilePath>) -> Bool {
  any file in @files { file.reviewer == person and paths.has(file.path) }
}
