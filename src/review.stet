// Where one proposal's review stands, and so whose turn it is. Nothing here knows the time.
// Each part has one subject's code, and then the spec functions that describe it.
part review/turns, review/threads, review/approvals, review/revisions, review/handovers
part review/reassignments, review/placing, review/precedence, review/versions

import server/store
import ./ownership { FilePath, Ownership }
import ./people { Person }
import ./refusal { Refusal }
import ./roster { Roster }
import ./selection { Candidates }

pub const max_files = 1_000

// The place of an entry in its discussion. The proposal itself is entry 1.
pub type EntryNumber = Int where it >= 1

pub type Status = open | merged | closed

// A file has no reviewer if its author is the only one who maintains it.
pub data File { path: FilePath, reviewer: Person? }

pub data Reviewer {
  has_approved: Bool = false,
  files_changed_in: EntryNumber,
  called_by: EntryNumber,  // The latest entry that asked for their review.
}

pub type Review {
  pub readonly author: Person,
  pub readonly status: Status = :open,
  pub readonly files: List<File> = [],
  pub readonly reviewers: Map<Person, Reviewer> = Map(),
  pub readonly threads: List<Thread> = [],
  // All who have ever objected or taken over from an objector, each with the first such entry.
  pub readonly objectors: Map<Person, EntryNumber> = Map(),
  // The objectors who dropped out by a handover, and have had no file since.
  pub readonly handed_over: Set<Person> = Set(),
  last_move: EntryNumber = 1,
}
  claim not @reviewers.has(@author)
  claim every file in @files {
    if file.reviewer is some(person) { @reviewers.has(person) }
  }
  // allow(slow-guard): there are at most `max_files` of each.
  claim every person, _ in @reviewers {
    any file in @files { file.reviewer == person }
  }
  claim every thread in @threads { thread.by == @author or @reviewers.has(thread.by) }
  claim every thread in @threads { thread.to == @author or @reviewers.has(thread.to) }
  claim every thread in @threads {
    if thread.kind is :objection { @objectors.has(thread.by) }
  }
  claim every person in @handed_over { not @reviewers.has(person) }
  claim if @status is :merged {
    @threads.is_empty() and every _, reviewer in @reviewers { reviewer.has_approved }
  }

pub fn Review.new(
  author: Str,
  paths: Set<FilePath>,
  roster: any Roster,
  asked_for: Person? = none,
) -> Review {
  claim result.author == author and result.status is :open and result.objectors.is_empty()
  claim every person: Person { not result.has_approved(person) }
  claim every path in paths {
    any file in result.files { file.path == path }
  }

  claim result.follows(roster.ownership())
  claim every file in result.files { result.spares_those_away(file, roster) }
  claim every file in result.files { result.goes_as_asked(file, asked_for, roster) }

  var review = Review { author }
  files = review.assign(paths.keys(), Map(), Set(), roster, asked_for)
  review.set_files(files, Set(), 1)
  review
}

pub fn Review.has_approved(self, person: Str) -> Bool {
  @reviewers.get(person) is some(reviewer) and reviewer.has_approved
}

pub spec fn Review.files_changed_in(self, person: Str) -> EntryNumber? {
  @reviewers.get(person)?.files_changed_in
}

// Everyone else is a bystander.
pub fn Review.involves(self, person: Str) -> Bool { person == @author or @reviewers.has(person) }

pub spec fn Review.has_path(self, path: Str) -> Bool {
  any file in @files { file.path == path }
}

fn Review.check_open(self) {
  if @status is not :open { fail Refusal.finished }
}
