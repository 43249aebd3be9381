// Finding reviewers for files, and making them the reviewers of the proposal.
part of review

// Finds a reviewer for each of these paths from its shortlist, preferring one who's a reviewer
// already. Those who are `recalled` are about to lose their approval in any case.
fn Review.assign(
  self,
  paths: [FilePath],
  ranks: Map<Person, Rank>,
  recalled: Set<Person>,
  roster: any Roster,
  asked_for: Person? = none,
) -> List<File> {
  claim result.size == paths.size
  claim every at in 0..paths.size { result[at].path == paths[at] }
  claim every path in paths {
    any file in result { file.path == path }
  }

  claim every file in result { @is_well_placed(file, roster.ownership()) }
  claim every file in result {
    if asked_for is some(person) and roster.ownership().may_review(person, file.path, @author) {
      is_overruled = any other, _ in ranks {
        roster.ownership().may_review(other, file.path, @author)
          and overrules_asking(other, person, ranks)
      }

      file.reviewer == person or roster.is_away(person) or is_overruled
    }
  }

  claim every file in result {
    (file.reviewer is some(person) and ranks.has(person)) or @spares_those_away(file, roster)
  }

  claim every file in result {
    every other, rank in ranks {
      if roster.ownership().may_review(other, file.path, @author) {
        file.reviewer is some(person)
          and ranks.has(person)
          and not overrules_asking(other, person, ranks)
          and (ranks[person] <= rank or (asked_for == person and not roster.is_away(person)))
      }
    }
  }

  // Another file would cancel an approval, so those who haven't given one come first.
  current = @reviewers.keys().sorted_by(person => @has_approved(person))
  approved = Set.of(current.filter(person => @has_approved(person) and not recalled.has(person)))
  seated = current.filter(person => not approved.has(person))
  candidates = paths.map(path => {
    shortlist(roster.ownership().reviewers_for(path, @author), ranks, roster, asked_for)
  })

  chosen = selection.choose(candidates, seated, approved, person => roster.load(person))
  List.filled_by(paths.size, at => File { path: paths[at], reviewer: chosen[at] })
}

// Makes the reviewers those of `files`. Any who are new or `recalled` have to review from the
// start. A question is dropped if it's for one who leaves, which calls its asker back.
fn Review.set_files(edit self, take files: List<File>, recalled: Set<Person>, entry: EntryNumber) {
  proved require @status is :open
  proved require every file in files { file.reviewer != @author }
  claim @files == old files and @author == old @author and @status == old @status
  claim if (old self).has_threads_in_order() { @has_threads_in_order() }
  claim @keeps_threads_of_those_who_stay(old self)
  claim @remembers_who_handed_over(old self)
  claim every person: Person {
    @has_approved(person)
      == ((old self).has_approved(person)
        and not recalled.has(person)
        and any file in @files { file.reviewer == person })
  }

  claim every person, reviewer in @reviewers {
    reviewer.files_changed_in
      == if recalled.has(person) { entry } else { (old self).files_changed_in(person) else entry }
  }

  claim @blames_new_duties_on(entry, old self) and @last_move == entry
  claim every person, reviewer in @reviewers {
    reviewer.called_by == entry
      or (not recalled.has(person)
        and reviewer.called_by == (old @reviewers).get(person)?.called_by)
  }

  staying = reviewers_of(files)
  var reviewers = Map<Person, Reviewer>()
  for at, file in files {
    invariant every person: Person {
      reviewers.has(person) == any done in files[..at] { done.reviewer == person }
    }

    invariant every person, reviewer in reviewers {
      reviewer.has_approved == (@has_approved(person) and not recalled.has(person))
    }

    invariant every person, reviewer in reviewers {
      reviewer.files_changed_in
        == if recalled.has(person) { entry } else { @files_changed_in(person) else entry }
    }

    invariant every person, reviewer in reviewers {
      reviewer.called_by == entry
        or (reviewer.called_by == @reviewers.get(person)?.called_by
          and not recalled.has(person)
          and not @has_asked_outside(person, staying))
    }

    person = file.reviewer else continue
    reviewers[person] = match @reviewers.get(person) {
      some(reviewer) if not recalled.has(person) => Reviewer {
        ..reviewer,
        called_by: if @has_asked_outside(person, staying) { entry } else { reviewer.called_by },
      }
      else => Reviewer { files_changed_in: entry, called_by: entry }
    }
  }

  author = @author
  @threads.retain(
    thread => [thread.by, thread.to].all(person => person == author or reviewers.has(person))
  )
  @handed_over.retain(person => not reviewers.has(person))
  @files = files
  @reviewers = reviewers
  @last_move = entry
}

fn Review.has_asked_outside(self, person: Str, reviewers: Set<Person>) -> Bool {
  @threads.any(
    thread => thread.by == person and thread.to != @author and not reviewers.has(thread.to)
  )
}

fn reviewers_of(files: [File]) -> Set<Person> {
  claim every person: Person {
    result.has(person) == any file in files { file.reviewer == person }
  }

  Set.of(files.filter_map(file => file.reviewer))
}

pub spec fn Review.follows(self, ownership: Ownership) -> Bool {
  every file in @files { @is_well_placed(file, ownership) }
}

// The file's reviewer is one of those who may review it, and it has none only if nobody may.
pub spec fn Review.is_well_placed(self, file: File, ownership: Ownership) -> Bool {
  match file.reviewer {
    some(person) => ownership.may_review(person, file.path, @author)
    none => every person: Person { not ownership.may_review(person, file.path, @author) }
  }
}
