// Where one proposal's review stands, and so whose turn it is. Nothing here knows the time.
import server/store
import ./ownership { FilePath, Ownership }
import ./people { Person }
import ./refusal { Refusal }
import ./selection

// The place of an entry in its discussion. The proposal itself is entry 1.
pub type EntryNumber = Int where it >= 1

pub type Status = open | merged | closed

// A file has no reviewer if its author is the only one who maintains it.
pub data File { path: FilePath, reviewer: Person? }

pub data Reviewer {
  has_approved: Bool = false,
  files_changed_in: EntryNumber,
  called_by: EntryNumber,  // The latest entry that asked for their review.
}

pub type Review {
  pub readonly author: Person,
  pub readonly status: Status = :open,
  pub readonly files: List<File> = [],
  pub readonly reviewers: Map<Person, Reviewer> = Map(),
  last_move: EntryNumber = 1,
}
  claim not @reviewers.has(@author)
  claim every file in @files {
    if file.reviewer is some(person) { @reviewers.has(person) }
  }

pub Review is store.Row

// `load` counts the other proposals that a person is reviewing.
pub fn Review.new(
  author: Str,
  paths: Set<FilePath>,
  ownership: Ownership,
  load: fn(Str) -> Int,
) -> Review {
  claim result.author == author and result.status is :open
  claim every person: Person { not result.has_approved(person) }

  var review = Review { author }
  review.set_files(review.assign(paths.keys(), ownership, load), Set(), 1)
  review
}

pub fn Review.has_approved(self, person: Str) -> Bool {
  @reviewers.get(person) is some(reviewer) and reviewer.has_approved
}

// Everyone else is a bystander.
pub fn Review.involves(self, person: Str) -> Bool { person == @author or @reviewers.has(person) }

pub type Task = review | merge

// A move that somebody owes, and the entry that's responsible for it.
pub data Duty { person: Person, task: Task, cause: EntryNumber }

// It's a person's turn for as long as they have a duty.
pub fn Review.duties(self) -> List<Duty> {
  claim result.is_empty() == (@status is not :open)

  if @status is not :open { return [] }
  if @is_ready() {
    return [Duty { person: @author, task: :merge, cause: @last_move }]
  }

  @reviewers.filter_map((person, reviewer) => {
    if not reviewer.has_approved {
      Duty { person, task: :review, cause: reviewer.called_by }
    } else {
      none
    }
  })
}

fn Review.is_ready(self) -> Bool { @reviewers.all((_, reviewer) => reviewer.has_approved) }

// `seen` is the latest entry that the reviewer had read, so that a revision which arrives just
// before the approval isn't approved unseen.
pub fn Review.approve(edit self, by: Str, seen: EntryNumber, entry: EntryNumber) {
  claim if succeeds {
    @has_approved(by) and seen >= (old @reviewers)[by].files_changed_in
  }

  claim every other: Person {
    other == by or @has_approved(other) == (old self).has_approved(other)
  }

  @check_open()
  reviewer = @reviewers.get(by) else fail Refusal.not_reviewer
  if seen >= entry { fail Refusal.no_such_entry }
  if seen < reviewer.files_changed_in { fail Refusal.files_changed }

  @reviewers[by].has_approved = true
  @last_move = entry
}

pub fn Review.merge(edit self, by: Str, lead: Str) {
  claim if succeeds {
    every file in @files {
      if file.reviewer is some(person) { @has_approved(person) }
    }
  }

  @check_may_finish(by, lead)
  if not @is_ready() { fail Refusal.not_ready }
  @status = :merged
}

pub fn Review.close(edit self, by: Str, lead: Str) {
  @check_may_finish(by, lead)
  @status = :closed
}

fn Review.check_open(self) {
  if @status is not :open { fail Refusal.finished }
}

fn Review.check_may_finish(self, by: Str, lead: Str) {
  @check_open()
  if not @involves(by) and by != lead { fail Refusal.bystander }
}

// Finds a reviewer for each of these paths, among the present ones if it can.
fn Review.assign(
  self,
  paths: [FilePath],
  ownership: Ownership,
  load: fn(Str) -> Int,
) -> List<File> {
  claim result.size == paths.size
  claim every at in 0..paths.size { result[at].path == paths[at] }
  claim every file in result {
    selection.suits(file.reviewer, ownership.reviewers_for(file.path, @author))
  }

  // Another file would cancel an approval, so those who haven't given one come first.
  seated = @reviewers.keys().sorted_by(person => @has_approved(person))
  candidates = paths.map(path => ownership.reviewers_for(path, @author))
  chosen = selection.choose(candidates, seated, load)
  List.filled_by(paths.size, at => File { path: paths[at], reviewer: chosen[at] })
}

// Makes the reviewers those of `files`. Any who are new or `recalled` have to review from the
// start.
fn Review.set_files(edit self, take files: List<File>, recalled: Set<Person>, entry: EntryNumber) {
  proved require every file in files { file.reviewer != @author }

  var reviewers = Map<Person, Reviewer>()
  for file in files {
    person = file.reviewer else continue
    reviewers[person] = match @reviewers.get(person) {
      some(reviewer) if not recalled.has(person) => reviewer
      else => Reviewer { files_changed_in: entry, called_by: entry }
    }
  }

  @files = files
  @reviewers = reviewers
  @last_move = entry
}
