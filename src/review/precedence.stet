// Who comes first among those who may review a file: objectors, someone who's asked for, and those
// who are present.
part of review

// A file that's added may be one that was objected to, under its old name or a new one. Those who
// have handed over come last. Apart from that, those who are present come first, and then those who
// are left with no file, since they would otherwise be out of the review.
fn Review.rank_objectors(self, removed: Set<FilePath>, roster: any Roster) -> Map<Person, Rank> {
  claim every person: Person { result.has(person) == @objectors.has(person) }
  claim every person, rank in result {
    rank.0 == @handed_over.has(person)
      and rank.1 == roster.is_away(person)
      and rank.2 == @keeps_a_file(person, removed)
      and rank.3 == @objectors[person]
  }

  staying = reviewers_of(@files.filter(file => not removed.has(file.path)))
  Map.of_pairs(
    @objectors.map<(Person, Rank)>(
      (person, first) => (
        person,
        (@handed_over.has(person), roster.is_away(person), staying.has(person), first),
      )
    )
  )
}

// The rule for objectors, as README.md gives it.
pub spec fn Review.gives_new_files_to_objectors(
  self,
  earlier: Review,
  revision: Revision,
  roster: any Roster,
) -> Bool {
  every file in @files {
    earlier.has_path(file.path) or earlier.passes_over_no_objector(file, revision, roster)
  }
}

spec fn Review.passes_over_no_objector(
  self,
  file: File,
  revision: Revision,
  roster: any Roster,
) -> Bool {
  every objector, _ in @objectors {
    if roster.ownership().may_review(objector, file.path, @author) {
      file.reviewer is some(person)
        and if revision.asked_for == person and not roster.is_away(person) {
          not @always_yields_to(person, objector)
        } else {
          @ranks_no_lower(person, objector, revision.removed, roster)
        }
    }
  }
}

// Both are objectors. One who hasn't handed over comes first, then one who's present, then one
// who's left with no file, and then the first to object.
spec fn Review.ranks_no_lower(
  self,
  person: Str,
  other: Str,
  removed: Set<FilePath>,
  roster: any Roster,
) -> Bool {
  (has_file, other_has_file) = (@keeps_a_file(person, removed), @keeps_a_file(other, removed))
  @objectors.has(person)
    and @objectors.has(other)
    and if @handed_over.has(person) != @handed_over.has(other) {
      @handed_over.has(other)
    } else if roster.is_away(person) != roster.is_away(other) {
      roster.is_away(other)
    } else if has_file == other_has_file {
      @objectors[person] <= @objectors[other]
    } else {
      other_has_file
    }
}

spec fn Review.keeps_a_file(self, person: Str, removed: Set<FilePath>) -> Bool {
  any file in @files { file.reviewer == person and not removed.has(file.path) }
}

// Nobody who has handed over gets a new file that an objector who hasn't may review.
pub spec fn Review.undoes_no_handover(self, earlier: Review, ownership: Ownership) -> Bool {
  every file in @files {
    if not earlier.has_path(file.path)
        and file.reviewer is some(person)
        and earlier.handed_over.has(person) {
      every objector, _ in earlier.objectors {
        if ownership.may_review(objector, file.path, earlier.author) {
          earlier.handed_over.has(objector)
        }
      }
    }
  }
}

// The rule for asking for a reviewer, as README.md gives it.
pub spec fn Review.gives_new_files_as_asked(
  self,
  earlier: Review,
  asked_for: Person?,
  roster: any Roster,
) -> Bool {
  every file in @files {
    earlier.has_path(file.path) or earlier.goes_as_asked(file, asked_for, roster)
  }
}

pub spec fn Review.goes_as_asked(self, file: File, asked_for: Person?, roster: any Roster) -> Bool {
  person = asked_for else return true
  yields_to_objector = any objector, _ in @objectors {
    roster.ownership().may_review(objector, file.path, @author)
      and @always_yields_to(person, objector)
  }

  if roster.ownership().may_review(person, file.path, @author) and not roster.is_away(person) {
    file.reviewer == person or yields_to_objector
  }
}

// Being asked for doesn't put this person before the objector.
spec fn Review.always_yields_to(self, person: Str, objector: Str) -> Bool {
  not @objectors.has(person) or (@handed_over.has(person) and not @handed_over.has(objector))
}

// The rule for those who are away, as README.md gives it.
pub spec fn Review.passes_over_those_away(self, earlier: Review, roster: any Roster) -> Bool {
  every file in @files {
    is_due = not earlier.has_path(file.path)
      and file.reviewer is some(person)
      and earlier.objectors.has(person)
    earlier.files.has(file) or is_due or @spares_those_away(file, roster)
  }
}

// The file's reviewer is away only if all who may review it are.
pub spec fn Review.spares_those_away(self, file: File, roster: any Roster) -> Bool {
  if file.reviewer is some(reviewer) and roster.is_away(reviewer) {
    every person: Person {
      if roster.ownership().may_review(person, file.path, @author) { roster.is_away(person) }
    }
  }
}
