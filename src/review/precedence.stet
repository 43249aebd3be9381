// Who comes first among those who may review a file: objectors, someone who's asked for, and those
// who are present.
part of review

// An objector's place in the line for a file that a revision adds, which may be one that was
// objected to, under its old name or a new one. The fields count in this order, and false or the
// lower number comes first. Anyone who isn't an objector has no rank, and comes after them all.
data Rank {
  has_handed_over: Bool,
  is_away: Bool,
  keeps_a_file: Bool,  // One who doesn't would otherwise be out of the review.
  first_objection: EntryNumber,
}

Rank is Ordered

fn Review.rank_objectors(self, removed: Set<FilePath>, roster: any Roster) -> Map<Person, Rank> {
  claim every person: Person { result.has(person) == @objectors.has(person) }
  claim every person, rank in result {
    rank.has_handed_over == @handed_over.has(person)
      and rank.is_away == roster.is_away(person)
      and rank.keeps_a_file == @keeps_a_file(person, removed)
      and rank.first_objection == @objectors[person]
  }

  staying = reviewers_of(@files.filter(file => not removed.has(file.path)))
  Map.of_pairs(
    @objectors.map<(Person, Rank)>(
      (person, first_objection) => (
        person,
        Rank {
          has_handed_over: @handed_over.has(person),
          is_away: roster.is_away(person),
          keeps_a_file: staying.has(person),
          first_objection,
        },
      )
    )
  )
}

// Leaves the candidates who have the best right to a file. One who's asked for and is present gets
// it, unless an objector overrules that.
fn shortlist(
  file: Candidates,
  ranks: Map<Person, Rank>,
  roster: any Roster,
  asked_for: Person?,
) -> Candidates {
  claim every person in result {
    every other in file {
      is_asked_for = asked_for == person
        and not roster.is_away(person)
        and not overrules_asking(other, person, ranks)
      if ranks.has(other) {
        ranks.has(person) and (is_asked_for or ranks[person] <= ranks[other])
      }
    }
  }

  if asked_for is some(person) and file.has(person) and not roster.is_away(person) {
    if not file.any(other => overrules_asking(other, person, ranks)) { return [person] }
  }

  prefer_present(narrow(file, ranks), roster)
}

// Being asked for puts a person first in line, except that it can't get around an objection or undo
// a handover.
fn overrules_asking(other: Str, asked_for: Str, ranks: Map<Person, Rank>) -> Bool {
  objector = ranks.get(other) else return false
  asked = ranks.get(asked_for) else return true
  asked.has_handed_over and not objector.has_handed_over
}

// Leaves only the first in rank, or all of them if none has a rank.
fn narrow(file: Candidates, ranks: Map<Person, Rank>) -> Candidates {
  claim result.is_empty() == file.is_empty()
  claim every person in result { file.has(person) }
  claim every person in result {
    every other in file {
      if ranks.has(other) { ranks.has(person) and ranks[person] <= ranks[other] }
    }
  }

  first = file.filter(person => ranks.has(person)).min_by(person => ranks[person]) else return file
  [first]
}

// Leaves out those who are away, unless they all are.
fn prefer_present(file: Candidates, roster: any Roster) -> Candidates {
  claim result.is_empty() == file.is_empty()
  claim every person: Person {
    result.has(person)
      == (file.has(person)
        and (not roster.is_away(person) or every other in file { roster.is_away(other) }))
  }

  present = file.filter(person => not roster.is_away(person))
  if present.is_empty() { file } else { present }
}

// The rule for objectors, as README.md gives it.
pub spec fn Review.gives_new_files_to_objectors(
  self,
  earlier: Review,
  revision: Revision,
  roster: any Roster,
) -> Bool {
  every file in @files {
    earlier.has_path(file.path) or earlier.passes_over_no_objector(file, revision, roster)
  }
}

spec fn Review.passes_over_no_objector(
  self,
  file: File,
  revision: Revision,
  roster: any Roster,
) -> Bool {
  every objector, _ in @objectors {
    if roster.ownership().may_review(objector, file.path, @author) {
      file.reviewer is some(person)
        and if revision.asked_for == person and not roster.is_away(person) {
          not @always_yields_to(person, objector)
        } else {
          @ranks_no_lower(person, objector, revision.removed, roster)
        }
    }
  }
}

// Both are objectors. One who hasn't handed over comes first, then one who's present, then one
// who's left with no file, and then the first to object.
spec fn Review.ranks_no_lower(
  self,
  person: Str,
  other: Str,
  removed: Set<FilePath>,
  roster: any Roster,
) -> Bool {
  (has_file, other_has_file) = (@keeps_a_file(person, removed), @keeps_a_file(other, removed))
  @objectors.has(person)
    and @objectors.has(other)
    and if @handed_over.has(person) != @handed_over.has(other) {
      @handed_over.has(other)
    } else if roster.is_away(person) != roster.is_away(other) {
      roster.is_away(other)
    } else if has_file == other_has_file {
      @objectors[person] <= @objectors[other]
    } else {
      other_has_file
    }
}

spec fn Review.keeps_a_file(self, person: Str, removed: Set<FilePath>) -> Bool {
  any file in @files { file.reviewer == person and not removed.has(file.path) }
}

// Nobody who has handed over gets a new file that an objector who hasn't may review.
pub spec fn Review.undoes_no_handover(self, earlier: Review, ownership: Ownership) -> Bool {
  every file in @files {
    if not earlier.has_path(file.path)
        and file.reviewer is some(person)
        and earlier.handed_over.has(person) {
      every objector, _ in earlier.objectors {
        if ownership.may_review(objector, file.path, earlier.author) {
          earlier.handed_over.has(objector)
        }
      }
    }
  }
}

// The rule for asking for a reviewer, as README.md gives it.
pub spec fn Review.gives_new_files_as_asked(
  self,
  earlier: Review,
  asked_for: Person?,
  roster: any Roster,
) -> Bool {
  every file in @files {
    earlier.has_path(file.path) or earlier.goes_as_asked(file, asked_for, roster)
  }
}

pub spec fn Review.goes_as_asked(self, file: File, asked_for: Person?, roster: any Roster) -> Bool {
  person = asked_for else return true
  yields_to_objector = any objector, _ in @objectors {
    roster.ownership().may_review(objector, file.path, @author)
      and @always_yields_to(person, objector)
  }

  if roster.ownership().may_review(person, file.path, @author) and not roster.is_away(person) {
    file.reviewer == person or yields_to_objector
  }
}

// Being asked for doesn't put this person before the objector.
spec fn Review.always_yields_to(self, person: Str, objector: Str) -> Bool {
  not @objectors.has(person) or (@handed_over.has(person) and not @handed_over.has(objector))
}

// The rule for those who are away, as README.md gives it.
pub spec fn Review.passes_over_those_away(self, earlier: Review, roster: any Roster) -> Bool {
  every file in @files {
    is_due = not earlier.has_path(file.path)
      and file.reviewer is some(person)
      and earlier.objectors.has(person)
    earlier.files.has(file) or is_due or @spares_those_away(file, roster)
  }
}

// The file's reviewer is away only if all who may review it are.
pub spec fn Review.spares_those_away(self, file: File, roster: any Roster) -> Bool {
  if file.reviewer is some(reviewer) and roster.is_away(reviewer) {
    every person: Person {
      if roster.ownership().may_review(person, file.path, @author) { roster.is_away(person) }
    }
  }
}
