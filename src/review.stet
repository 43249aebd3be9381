// Where one proposal's review stands, and so whose turn it is. Nothing here knows the time.
import server/store
import ./ownership { FilePath, Ownership }
import ./people { Person }
import ./refusal { Refusal }
import ./selection { Rank }

pub const max_files = 1_000

// Past this, each person can still have one question and one objection open.
const max_shared_threads = 200

// The place of an entry in its discussion. The proposal itself is entry 1.
pub type EntryNumber = Int where it >= 1

pub type Status = open | merged | closed

// A file has no reviewer if its author is the only one who maintains it.
pub data File { path: FilePath, reviewer: Person? }

pub data Reviewer {
  has_approved: Bool = false,
  files_changed_in: EntryNumber,
  called_by: EntryNumber,  // The latest entry that asked for their review.
}

pub type ThreadKind = question | objection

// A question or an objection that hasn't been settled.
pub data Thread { entry: EntryNumber, kind: ThreadKind, by: Person, to: Person }

pub type Review {
  pub readonly author: Person,
  pub readonly status: Status = :open,
  pub readonly files: List<File> = [],
  pub readonly reviewers: Map<Person, Reviewer> = Map(),
  pub readonly threads: List<Thread> = [],
  // All who have ever objected or taken over from an objector, each with the first such entry.
  pub readonly objectors: Map<Person, EntryNumber> = Map(),
  // The objectors who dropped out by a handover, and have had no file since.
  pub readonly handed_over: Set<Person> = Set(),
  last_move: EntryNumber = 1,
}
  claim not @reviewers.has(@author)
  claim every file in @files {
    if file.reviewer is some(person) { @reviewers.has(person) }
  }
  // allow(slow-guard): there are at most `max_files` of each.
  claim every person, _ in @reviewers {
    any file in @files { file.reviewer == person }
  }
  claim every thread in @threads { thread.by == @author or @reviewers.has(thread.by) }
  claim every thread in @threads { thread.to == @author or @reviewers.has(thread.to) }
  claim every thread in @threads {
    if thread.kind is :objection { @objectors.has(thread.by) }
  }
  claim every person in @handed_over { not @reviewers.has(person) }
  claim if @status is :merged {
    @threads.is_empty() and every _, reviewer in @reviewers { reviewer.has_approved }
  }

pub Review is store.Row {
  version = 2

  // The first version kept an objection only while it was open.
  fn upgrade(take old: ReviewV1) -> Review {
    ReviewV1 { author, status, files, reviewers, threads, last_move } = take old
    var objectors = Map<Person, EntryNumber>()
    for thread in threads {
      if thread.kind is :objection and not objectors.has(thread.by) {
        objectors[thread.by] = thread.entry
      }
    }

    Review { author, status, files, reviewers, threads, objectors, last_move }
  }
}

// A Review as it was saved before it had `objectors`.
type ReviewV1 {
  author: Person,
  status: Status = :open,
  files: List<File> = [],
  reviewers: Map<Person, Reviewer> = Map(),
  threads: List<Thread> = [],
  last_move: EntryNumber = 1,
}
  claim not @reviewers.has(@author)
  claim every file in @files {
    if file.reviewer is some(person) { @reviewers.has(person) }
  }
  // allow(slow-guard): there are at most `max_files` of each.
  claim every person, _ in @reviewers {
    any file in @files { file.reviewer == person }
  }
  claim every thread in @threads { thread.by == @author or @reviewers.has(thread.by) }
  claim every thread in @threads { thread.to == @author or @reviewers.has(thread.to) }
  claim if @status is :merged {
    @threads.is_empty() and every _, reviewer in @reviewers { reviewer.has_approved }
  }

pub ReviewV1 is store.Row

// `load` counts the other proposals that a person is reviewing.
pub fn Review.new(
  author: Str,
  paths: Set<FilePath>,
  ownership: Ownership,
  load: fn(Str) -> Int,
  is_away: fn(Str) -> Bool,
  asked_for: Person? = none,
) -> Review {
  claim result.author == author and result.status is :open and result.objectors.is_empty()
  claim every person: Person { not result.has_approved(person) }
  claim every path in paths {
    any file in result.files { file.path == path }
  }

  claim result.follows(ownership)
  claim every file in result.files { result.spares_those_away(file, ownership, is_away) }
  claim every file in result.files { result.goes_as_asked(file, asked_for, ownership, is_away) }

  var review = Review { author }
  files = review.assign(paths.keys(), Map(), Set(), ownership, load, is_away, asked_for)
  review.set_files(files, Set(), 1)
  review
}

pub fn Review.has_approved(self, person: Str) -> Bool {
  @reviewers.get(person) is some(reviewer) and reviewer.has_approved
}

pub spec fn Review.files_changed_in(self, person: Str) -> EntryNumber? {
  @reviewers.get(person)?.files_changed_in
}

// Everyone else is a bystander.
pub fn Review.involves(self, person: Str) -> Bool { person == @author or @reviewers.has(person) }

pub spec fn Review.has_threads_in_order(self) -> Bool {
  every at, thread in @threads {
    every earlier in 0..at { @threads[earlier].entry < thread.entry }
  }
}

pub type Task = review | answer_question | address_objection | merge

// A move that somebody owes, and the entry that's responsible for it.
pub data Duty { person: Person, task: Task, cause: EntryNumber }

// It's a person's turn for as long as they have a duty.
pub fn Review.duties(self) -> List<Duty> {
  claim result.is_empty() == (@status is not :open)
  claim every person: Person {
    result.any(duty => duty.person == person) == @is_turn_of(person)
  }

  claim every duty: Duty { result.has(duty) == @is_owed(duty) }

  if @status is not :open { return [] }
  if @is_ready() {
    return [Duty { person: @author, task: :merge, cause: @last_move }]
  }

  replies = @threads.filter(thread => not @is_on_hold(thread)).map(thread => {
    task = if thread.kind is :question { Task.answer_question } else { :address_objection }
    Duty { person: thread.to, task, cause: thread.entry }
  })

  reviews = @reviewers
    .filter((person, reviewer) => not reviewer.has_approved and not @awaits_reply(person))
    .map((person, reviewer) => Duty { person, task: :review, cause: reviewer.called_by })

  replies + reviews
}

// The rule for turns, as README.md gives it.
pub spec fn Review.is_turn_of(self, person: Str) -> Bool {
  is_asked = any thread in @threads { thread.kind is :question and thread.to == person }
  faces_objection = any objection in @threads {
    objection.kind is :objection and objection.to == person and not any question in @threads {
      question.kind is :question and question.by == person and question.to == objection.by
    }
  }

  can_review = @reviewers.has(person)
    and not @reviewers[person].has_approved
    and every thread in @threads { thread.by != person }

  can_merge = person == @author
    and @threads.is_empty()
    and every _, reviewer in @reviewers { reviewer.has_approved }

  @status is :open and (is_asked or faces_objection or can_review or can_merge)
}

// The same rule task by task, with the entry that's responsible for each.
pub spec fn Review.is_owed(self, duty: Duty) -> Bool {
  Duty { person, task, cause } = duty
  @status is :open and match task {
    :answer_question => any thread in @threads {
      thread.entry == cause and thread.kind is :question and thread.to == person
    }
    :address_objection => any objection in @threads {
      objection.entry == cause
        and objection.kind is :objection
        and objection.to == person
        and not any question in @threads {
          question.kind is :question and question.by == person and question.to == objection.by
        }
    }
    :review => @reviewers.get(person) is some(reviewer)
      and reviewer.called_by == cause
      and not reviewer.has_approved
      and every thread in @threads { thread.by != person }
    :merge => person == @author
      and @last_move == cause
      and @threads.is_empty()
      and every _, reviewer in @reviewers { reviewer.has_approved }
  }
}

// A review or a merge is put down to `entry`, unless it was already owed for the same cause.
pub spec fn Review.blames_new_duties_on(self, entry: Int, earlier: Review) -> Bool {
  every duty: Duty {
    if duty.task is :review | :merge and @is_owed(duty) {
      duty.cause == entry or earlier.is_owed(duty)
    }
  }
}

fn Review.is_ready(self) -> Bool {
  @threads.is_empty() and @reviewers.all((_, reviewer) => reviewer.has_approved)
}

fn Review.awaits_reply(self, person: Str) -> Bool { @threads.any(thread => thread.by == person) }

// An objection waits while the author has a question for the one who made it. A question is never
// on hold, or two people who had asked each other would both be waiting.
fn Review.is_on_hold(self, thread: Thread) -> Bool {
  thread.kind is :objection and @threads.any(other => {
    other.kind is :question and other.by == thread.to and other.to == thread.by
  })
}

pub fn Review.ask(edit self, by: Str, to: Str, entry: EntryNumber) {
  @check_open()
  if not @involves(by) { fail Refusal.bystander }
  if not @involves(to) or to == by { fail Refusal.cannot_be_asked }
  @open_thread(Thread { entry, kind: :question, by, to })
}

pub fn Review.object(edit self, by: Str, entry: EntryNumber) {
  @check_open()
  if not @reviewers.has(by) { fail Refusal.not_reviewer }
  @open_thread(Thread { entry, kind: :objection, by, to: @author })
  @reviewers[by].has_approved = false
}

fn Review.open_thread(edit self, take thread: Thread) {
  proved require @status is :open and @involves(thread.by) and @involves(thread.to)

  has_one = @threads.any(other => other.by == thread.by and other.kind == thread.kind)
  if has_one and @threads.size >= max_shared_threads { fail Refusal.too_many_open }
  if thread.kind is :objection and not @objectors.has(thread.by) {
    @objectors[thread.by] = thread.entry
  }

  @last_move = thread.entry
  @threads.push(thread)
}

// Settles the question or objection in entry `to`. The one who raised it may withdraw it this way.
pub fn Review.answer(edit self, by: Str, to: EntryNumber, entry: EntryNumber) {
  claim if succeeds { old @status is :open and (old self).involves(by) }
  claim if succeeds {
    any thread in old @threads { thread.entry == to and (by == thread.to or by == thread.by) }
  }

  claim if fails and old @status is :open and (old self).has_threads_in_order() {
    not any thread in old @threads { thread.entry == to and (by == thread.to or by == thread.by) }
  }

  claim if (old self).has_threads_in_order() { @has_threads_in_order() }

  @check_open()
  at = @threads.find_where(thread => thread.entry == to) else fail Refusal.nothing_to_answer
  if by != @threads[at].to and by != @threads[at].by { fail Refusal.not_yours_to_answer }

  thread = @threads.remove(at)
  if edit @reviewers.get(thread.by) is some(reviewer) { reviewer.called_by = entry }
  @last_move = entry
}

// `seen` is the latest entry that the reviewer had read, so that a revision which arrives just
// before the approval isn't approved unseen.
pub fn Review.approve(edit self, by: Str, seen: EntryNumber, entry: EntryNumber) {
  claim succeeds
    == (old @status is :open
      and (old self).files_changed_in(by) is some(changed)
      and changed <= seen < entry)
  claim if succeeds {
    @has_approved(by) and seen >= (old @reviewers)[by].files_changed_in
  }

  claim every other: Person {
    other == by or @has_approved(other) == (old self).has_approved(other)
  }

  claim if (old self).has_threads_in_order() { @has_threads_in_order() }

  @check_open()
  reviewer = @reviewers.get(by) else fail Refusal.not_reviewer
  if seen >= entry { fail Refusal.no_such_entry }
  if seen < reviewer.files_changed_in { fail Refusal.files_changed }

  @reviewers[by].has_approved = true
  @threads.retain(thread => not (thread.kind is :objection and thread.by == by))
  @last_move = entry
}

// `changed` has the files that were edited or added, and `removed` has those that the proposal no
// longer touches. Those who review them start again, which settles their objections.
pub fn Review.revise(
  edit self,
  by: Str,
  changed: Set<FilePath>,
  removed: Set<FilePath>,
  entry: EntryNumber,
  ownership: Ownership,
  load: fn(Str) -> Int,
  is_away: fn(Str) -> Bool,
  asked_for: Person? = none,
) {
  claim if fails { identical(self, old self) }
  claim succeeds
    == (old @status is :open and by == old @author and (old self).can_be_revised(changed, removed))
  claim if succeeds { @keeps_unaffected_approvals(old self, changed, removed) }
  claim @approvals_cover_no_new_files(old self)
  claim @blames_new_duties_on(entry, old self)
  claim identical(@objectors, old @objectors)
  claim if (old self).has_threads_in_order() { @has_threads_in_order() }

  claim if succeeds {
    every thread: Thread {
      is_settled = thread.kind is :objection and @is_affected(thread.by, old self, changed, removed)
      @threads.has(thread)
        == ((old @threads).has(thread) and @involves_both(thread) and not is_settled)
    }
  }

  claim if succeeds {
    every person, reviewer in @reviewers {
      if @is_affected(person, old self, changed, removed) {
        reviewer.files_changed_in == entry
      } else {
        reviewer.files_changed_in == (old self).files_changed_in(person)
      }
    }
  }

  // No file slips out of the review or changes hands, and a new one goes to a maintainer.
  claim if succeeds {
    every file in old @files { removed.has(file.path) or @files.has(file) }
  }

  claim if succeeds {
    every path in changed {
      any file in @files { file.path == path }
    }
  }

  claim if succeeds {
    every file in @files { (old @files).has(file) or @is_well_placed(file, ownership) }
  }

  claim @moves_no_file(old self)
  claim @undoes_no_handover(old self, ownership)
  claim @remembers_who_handed_over(old self)
  claim @gives_new_files_as_asked(old self, asked_for, ownership, is_away)
  claim @gives_new_files_to_objectors(old self, removed, asked_for, ownership, is_away)
  claim @passes_over_those_away(old self, ownership, is_away)

  @check_open()
  if by != @author { fail Refusal.not_author }
  touched = @files.filter(file => changed.has(file.path) or removed.has(file.path))
  ranks = @rank_objectors(removed, is_away)
  paths = @added_paths(changed, removed)
  added = @assign(paths, ranks, reviewers_of(touched), ownership, load, is_away, asked_for)
  prove every file in added { @goes_as_asked(file, asked_for, ownership, is_away) }
  prove every file in added {
    @passes_over_no_objector(file, removed, asked_for, ownership, is_away)
  }

  prove every file in added {
    is_objectors = file.reviewer is some(person) and @objectors.has(person)
    not @has_path(file.path) and (is_objectors or @spares_those_away(file, ownership, is_away))
  }

  files = (@files + added).filter(file => not removed.has(file.path))
  recalled = reviewers_of(@files.filter(file => removed.has(file.path)))
    .union(reviewers_of(files.filter(file => changed.has(file.path))))

  @threads.retain(thread => not (thread.kind is :objection and recalled.has(thread.by)))
  @set_files(files, recalled, entry)
  prove every person: Person {
    recalled.has(person) == @is_affected(person, old self, changed, removed)
  }
}

// A file that's added may be one that was objected to, under its old name or a new one. Those who
// have handed over come last. Apart from that, those who are present come first, and then those who
// are left with no file, since they would otherwise be out of the review.
fn Review.rank_objectors(
  self,
  removed: Set<FilePath>,
  is_away: fn(Str) -> Bool,
) -> Map<Person, Rank> {
  claim every person: Person { result.has(person) == @objectors.has(person) }
  claim every person, rank in result {
    rank.0 == @handed_over.has(person)
      and rank.1 == is_away(person)
      and rank.2 == @keeps_a_file(person, removed)
      and rank.3 == @objectors[person]
  }

  staying = reviewers_of(@files.filter(file => not removed.has(file.path)))
  Map.of_pairs(
    @objectors.map<(Person, Rank)>(
      (person, first) => (
        person,
        (@handed_over.has(person), is_away(person), staying.has(person), first),
      )
    )
  )
}

// Nobody who has handed over gets a new file that an objector who hasn't may review.
pub spec fn Review.undoes_no_handover(self, earlier: Review, ownership: Ownership) -> Bool {
  every file in @files {
    if not earlier.has_path(file.path)
        and file.reviewer is some(person)
        and earlier.handed_over.has(person) {
      every objector, _ in earlier.objectors {
        if ownership.may_review(objector, file.path, earlier.author) {
          earlier.handed_over.has(objector)
        }
      }
    }
  }
}

// Those who had handed over still count as such, unless they have a file again.
pub spec fn Review.remembers_who_handed_over(self, earlier: Review) -> Bool {
  every person: Person {
    @handed_over.has(person) == (earlier.handed_over.has(person) and not @reviewers.has(person))
  }
}

pub spec fn Review.moves_no_file(self, earlier: Review) -> Bool {
  every file in @files { earlier.files.has(file) or not earlier.has_path(file.path) }
}

// The rule for asking for a reviewer, as README.md gives it.
pub spec fn Review.gives_new_files_as_asked(
  self,
  earlier: Review,
  asked_for: Person?,
  ownership: Ownership,
  is_away: fn(Str) -> Bool,
) -> Bool {
  every file in @files {
    earlier.has_path(file.path) or earlier.goes_as_asked(file, asked_for, ownership, is_away)
  }
}

pub spec fn Review.goes_as_asked(
  self,
  file: File,
  asked_for: Person?,
  ownership: Ownership,
  is_away: fn(Str) -> Bool,
) -> Bool {
  person = asked_for else return true
  yields_to_objector = any objector, _ in @objectors {
    ownership.may_review(objector, file.path, @author) and @always_yields_to(person, objector)
  }

  if ownership.may_review(person, file.path, @author) and not is_away(person) {
    file.reviewer == person or yields_to_objector
  }
}

// Being asked for doesn't put this person before the objector.
spec fn Review.always_yields_to(self, person: Str, objector: Str) -> Bool {
  not @objectors.has(person) or (@handed_over.has(person) and not @handed_over.has(objector))
}

// The rule for objectors, as README.md gives it. `removed` and `asked_for` are the revision's.
pub spec fn Review.gives_new_files_to_objectors(
  self,
  earlier: Review,
  removed: Set<FilePath>,
  asked_for: Person?,
  ownership: Ownership,
  is_away: fn(Str) -> Bool,
) -> Bool {
  every file in @files {
    earlier.has_path(file.path)
      or earlier.passes_over_no_objector(file, removed, asked_for, ownership, is_away)
  }
}

spec fn Review.passes_over_no_objector(
  self,
  file: File,
  removed: Set<FilePath>,
  asked_for: Person?,
  ownership: Ownership,
  is_away: fn(Str) -> Bool,
) -> Bool {
  every objector, _ in @objectors {
    if ownership.may_review(objector, file.path, @author) {
      file.reviewer is some(person)
        and if asked_for == person and not is_away(person) {
          not @always_yields_to(person, objector)
        } else {
          @ranks_no_lower(person, objector, removed, is_away)
        }
    }
  }
}

// Both are objectors. One who hasn't handed over comes first, then one who's present, then one
// who's left with no file, and then the first to object.
spec fn Review.ranks_no_lower(
  self,
  person: Str,
  other: Str,
  removed: Set<FilePath>,
  is_away: fn(Str) -> Bool,
) -> Bool {
  (has_file, other_has_file) = (@keeps_a_file(person, removed), @keeps_a_file(other, removed))
  @objectors.has(person)
    and @objectors.has(other)
    and if @handed_over.has(person) != @handed_over.has(other) {
      @handed_over.has(other)
    } else if is_away(person) != is_away(other) {
      is_away(other)
    } else if has_file == other_has_file {
      @objectors[person] <= @objectors[other]
    } else {
      other_has_file
    }
}

spec fn Review.keeps_a_file(self, person: Str, removed: Set<FilePath>) -> Bool {
  any file in @files { file.reviewer == person and not removed.has(file.path) }
}

// Returns the paths that a revision adds to the proposal, or fails if it makes no sense.
fn Review.added_paths(self, changed: Set<FilePath>, removed: Set<FilePath>) -> List<FilePath> {
  claim succeeds == @can_be_revised(changed, removed)
  claim if succeeds {
    every path in changed {
      not removed.has(path) and (result.has(path) or any file in @files { file.path == path })
    }
  }

  claim if succeeds {
    every path in result { changed.has(path) and not @has_path(path) }
  }

  present = Set.of(@files.map(file => file.path))
  prove every path: FilePath { present.has(path) == @has_path(path) }
  if changed.is_empty() and removed.is_empty() { fail Refusal.nothing_changed }
  if not present.has_all(removed) or changed.has_any(removed) { fail Refusal.cannot_be_removed }

  added = changed.keys().filter(path => not present.has(path))
  prove added.size == changed.keys().count(path => not @has_path(path))
  if not (1 <= @files.size + added.size - removed.size <= max_files) { fail Refusal.file_count }
  added
}

pub spec fn Review.can_be_revised(self, changed: Set<FilePath>, removed: Set<FilePath>) -> Bool {
  opaque  // Its callers only need to know that two calls agree.
  added = changed.keys().count(path => not @has_path(path))
  changed.size + removed.size > 0
    and 1 <= @files.size + added - removed.size <= 1_000
    and every path in removed { @has_path(path) and not changed.has(path) }
}

pub spec fn Review.has_path(self, path: Str) -> Bool {
  any file in @files { file.path == path }
}

// Gives `to` each of `from`'s files that they may review. If that's all of them, `to` also takes
// their place in the open questions and objections.
pub fn Review.hand_over(
  edit self,
  by: Str,
  from: Person,
  to: Person,
  entry: EntryNumber,
  ownership: Ownership,
  is_away: fn(Str) -> Bool,
) {
  claim succeeds == (old self).allows_handover(by, from, to, ownership, is_away)
  claim if fails { identical(self, old self) }
  claim if succeeds {
    old @status is :open
      and ((old self).involves(by) or by == ownership.lead or (by == to and is_away(from)))
  }

  claim if succeeds { @hands_over_files(old self, from, to, ownership) }
  claim if succeeds { @hands_over_threads(old self, from, to) }
  claim @passes_over_those_away(old self, ownership, is_away)
  claim @keeps_objections(old self) and @approvals_cover_no_new_files(old self)
  claim @blames_new_duties_on(entry, old self)
  claim if (old self).has_threads_in_order() { @has_threads_in_order() }

  claim if succeeds {
    every person: Person {
      has_left = person == from and @objectors.has(from)
      @handed_over.has(person)
        == (((old @handed_over).has(person) or has_left) and not @reviewers.has(person))
    }
  }

  // Only `to` starts again.
  claim if succeeds {
    @reviewers.get(to) == Reviewer { files_changed_in: entry, called_by: entry }
  }

  claim if succeeds {
    every person: Person {
      has_left = person == from and not @reviewers.has(from)
      if person != to and not has_left {
        @has_approved(person) == (old self).has_approved(person)
          and @files_changed_in(person) == (old self).files_changed_in(person)
      }
    }
  }

  claim if succeeds {
    every person: Person {
      first = (old @objectors).get(person)
      is_new = first is none and person == to and (old @objectors).has(from)
      @objectors.get(person) == if is_new { some(entry) } else { first }
    }
  }

  @check_open()
  may_send = by == from or by == ownership.lead or (by == to and is_away(from))
  if not may_send { fail Refusal.not_yours_to_hand_over }
  files = @files_after_handover(from, to, ownership)
  if files == @files { fail Refusal.nothing_to_hand_over }
  if is_away(to) { fail Refusal.away }

  // Otherwise `from` could come back with none open and raise more, again and again.
  drops_out = files.all(file => file.reviewer != from)
  if drops_out and @threads.size > max_shared_threads and @awaits_reply(from) {
    fail Refusal.too_many_open
  }

  if @objectors.has(from) and not @objectors.has(to) { @objectors[to] = entry }

  // The threads are set aside, since `set_files` would drop those of a reviewer who leaves.
  threads = replace(edit @threads, [])
  @set_files(files, Set.of([to]), entry)
  @threads = if drops_out { pass_on(threads, from, to) } else { threads }
  if drops_out and @objectors.has(from) { @handed_over.add(from) }
  prove every person, reviewer in @reviewers {
    reviewer.called_by == entry or reviewer.called_by == (old @reviewers).get(person)?.called_by
  }

  prove every was in old @threads {
    if was.by != to and @reviewers.has(was.by) {
      any thread in @threads { thread.by == was.by }
    }
  }
}

fn Review.files_after_handover(self, from: Person, to: Person, ownership: Ownership) -> List<File> {
  @files.map(file => {
    moves = file.reviewer == from and ownership.reviewers_for(file.path, @author).has(to)
    if moves { File { ..file, reviewer: to } } else { file }
  })
}

// Puts `to` in the place of `from`, and drops the questions between the two.
fn pass_on(threads: [Thread], from: Person, to: Person) -> List<Thread> {
  threads.filter(thread => not thread.is_question_between(from, to)).map(thread => Thread {
    ..thread,
    by: if thread.by == from { to } else { thread.by },
    to: if thread.to == from { to } else { thread.to },
  })
}

fn Thread.is_question_between(self, one: Str, other: Str) -> Bool {
  @kind is :question and ((@by == one and @to == other) or (@by == other and @to == one))
}

// The handovers that are accepted, as README.md gives them.
pub spec fn Review.allows_handover(
  self,
  by: Str,
  from: Person,
  to: Person,
  ownership: Ownership,
  is_away: fn(Str) -> Bool,
) -> Bool {
  opaque  // Its callers only need to know that two calls agree.
  may_send = by == from or by == ownership.lead or (by == to and is_away(from))
  gives_a_file = to != from and any file in @files {
    file.reviewer == from and ownership.may_review(to, file.path, @author)
  }

  keeps_a_file = any file in @files {
    file.reviewer == from and not ownership.may_review(to, file.path, @author)
  }

  has_room = @threads.size <= 200 or keeps_a_file or every thread in @threads { thread.by != from }
  @status is :open and may_send and gives_a_file and not is_away(to) and has_room
}

// `to` has those of `from`'s files that they may review, and no other file has changed hands.
pub spec fn Review.hands_over_files(
  self,
  earlier: Review,
  from: Person,
  to: Person,
  ownership: Ownership,
) -> Bool {
  @files.size == earlier.files.size and every at, was in earlier.files {
    moves = was.reviewer == from and ownership.may_review(to, was.path, earlier.author)
    @files[at].path == was.path
      and @files[at].reviewer == if moves { some(to) } else { was.reviewer }
  }
}

// If `from` has dropped out, `to` stands in for them, except in a question between the two.
pub spec fn Review.hands_over_threads(self, earlier: Review, from: Person, to: Person) -> Bool {
  if @reviewers.has(from) { return @threads == earlier.threads }

  every thread: Thread {
    @threads.has(thread) == any was in earlier.threads { was.passes_on_as(thread, from, to) }
  }
}

spec fn Thread.passes_on_as(self, thread: Thread, from: Person, to: Person) -> Bool {
  thread.entry == @entry
    and thread.kind == @kind
    and thread.by == (if @by == from { to } else { @by })
    and thread.to == (if @to == from { to } else { @to })
    and (@kind is :objection or not ((@by == from and @to == to) or (@by == to and @to == from)))
}

pub spec fn Review.keeps_objections(self, earlier: Review) -> Bool {
  every was in earlier.threads {
    if was.kind is :objection {
      any thread in @threads { thread.entry == was.entry and thread.kind is :objection }
    }
  }
}

// Finds new reviewers for the files whose own no longer maintain them. Whoever gains a file has to
// review again. Returns whether any file changed hands.
pub fn Review.reassign(
  edit self,
  ownership: Ownership,
  entry: EntryNumber,
  load: fn(Str) -> Int,
  is_away: fn(Str) -> Bool,
) -> Bool {
  claim if @status is :open { @follows(ownership) }
  claim every was in old @files {
    any file in @files { file.path == was.path }
  }

  claim every file in @files { (old self).has_path(file.path) }

  claim every file in @files {
    if file.reviewer is some(person) and @has_approved(person) {
      (old @files).has(file) and (old self).has_approved(person)
    }
  }

  claim every file in @files {
    (old @files).has(file) or @spares_those_away(file, ownership, is_away)
  }

  claim @moves_only_misplaced_files(old self, ownership)
  claim @keeps_approvals_without_new_files(old self)
  claim @keeps_threads_of_those_who_stay(old self)
  claim @dates_new_files(old self, entry)
  claim @blames_new_duties_on(entry, old self)
  claim identical(@objectors, old @objectors)
  claim if (old self).follows(ownership) { not result }
  claim result or identical(self, old self)

  if @status is not :open { return false }
  misplaced = @files.filter(file => not @may_stay(file, ownership))
  if misplaced.is_empty() { return false }

  moved = @assign(misplaced.map(file => file.path), Map(), Set(), ownership, load, is_away)
  kept = @files.filter(file => @may_stay(file, ownership))
  @set_files(kept + moved, reviewers_of(moved), entry)
  true
}

// A file stays with its reviewer for as long as they may review it.
pub spec fn Review.moves_only_misplaced_files(self, earlier: Review, ownership: Ownership) -> Bool {
  every file in earlier.files {
    if earlier.is_well_placed(file, ownership) { @files.has(file) }
  }
}

// A reviewer who stays on keeps their approval, unless they're given a file that wasn't theirs.
pub spec fn Review.keeps_approvals_without_new_files(self, earlier: Review) -> Bool {
  every person: Person {
    has_gained = any file in @files {
      file.reviewer == person
        and any was in earlier.files { was.path == file.path and was.reviewer != person }
    }

    if earlier.has_approved(person) and @reviewers.has(person) and not has_gained {
      @has_approved(person)
    }
  }
}

// Whoever has gained a file has to have seen `entry` before they approve.
pub spec fn Review.dates_new_files(self, earlier: Review, entry: Int) -> Bool {
  every file in @files {
    if file.reviewer is some(person) and not earlier.files.has(file) {
      @files_changed_in(person) is some(changed) and changed == entry
    }
  }
}

pub spec fn Review.keeps_threads_of_those_who_stay(self, earlier: Review) -> Bool {
  every thread: Thread {
    @threads.has(thread) == (earlier.threads.has(thread) and @involves_both(thread))
  }
}

pub spec fn Review.involves_both(self, thread: Thread) -> Bool {
  @involves(thread.by) and @involves(thread.to)
}

pub fn Review.may_stay(self, file: File, ownership: Ownership) -> Bool {
  claim result == @is_well_placed(file, ownership)

  candidates = ownership.reviewers_for(file.path, @author)
  if file.reviewer is some(person) { candidates.has(person) } else { candidates.is_empty() }
}

fn reviewers_of(files: [File]) -> Set<Person> {
  claim every person: Person {
    result.has(person) == any file in files { file.reviewer == person }
  }

  Set.of(files.filter_map(file => file.reviewer))
}

// Those who have approved are just those who had, and none of whose files the revision touched.
pub spec fn Review.keeps_unaffected_approvals(
  self,
  earlier: Review,
  changed: Set<FilePath>,
  removed: Set<FilePath>,
) -> Bool {
  every person: Person {
    @has_approved(person)
      == (earlier.has_approved(person) and not @is_affected(person, earlier, changed, removed))
  }
}

pub spec fn Review.is_affected(
  self,
  person: Str,
  earlier: Review,
  changed: Set<FilePath>,
  removed: Set<FilePath>,
) -> Bool {
  earlier.reviews_any(person, removed) or @reviews_any(person, changed)
}

pub spec fn Review.approvals_cover_no_new_files(self, earlier: Review) -> Bool {
  every file in @files {
    if file.reviewer is some(person) and @has_approved(person) { earlier.files.has(file) }
  }
}

spec fn Review.reviews_any(self, person: Str, paths: Set<FilePath>) -> Bool {
  any file in @files { file.reviewer == person and paths.has(file.path) }
}

pub spec fn Review.follows(self, ownership: Ownership) -> Bool {
  every file in @files { @is_well_placed(file, ownership) }
}

// The file's reviewer is one of those who may review it, and it has none only if nobody may.
pub spec fn Review.is_well_placed(self, file: File, ownership: Ownership) -> Bool {
  match file.reviewer {
    some(person) => ownership.may_review(person, file.path, @author)
    none => every person: Person { not ownership.may_review(person, file.path, @author) }
  }
}

// The rule for those who are away, as README.md gives it.
pub spec fn Review.passes_over_those_away(
  self,
  earlier: Review,
  ownership: Ownership,
  is_away: fn(Str) -> Bool,
) -> Bool {
  every file in @files {
    is_due = not earlier.has_path(file.path)
      and file.reviewer is some(person)
      and earlier.objectors.has(person)
    earlier.files.has(file) or is_due or @spares_those_away(file, ownership, is_away)
  }
}

// The file's reviewer is away only if all who may review it are.
pub spec fn Review.spares_those_away(
  self,
  file: File,
  ownership: Ownership,
  is_away: fn(Str) -> Bool,
) -> Bool {
  if file.reviewer is some(reviewer) and is_away(reviewer) {
    every person: Person {
      if ownership.may_review(person, file.path, @author) { is_away(person) }
    }
  }
}

pub fn Review.merge(edit self, by: Str, lead: Str) {
  claim if succeeds { @threads.is_empty() }
  claim if succeeds {
    every file in @files {
      if file.reviewer is some(person) { @has_approved(person) }
    }
  }

  @check_may_finish(by, lead)
  if not @is_ready() { fail Refusal.not_ready }
  @status = :merged
}

pub fn Review.close(edit self, by: Str, lead: Str) {
  @check_may_finish(by, lead)
  @status = :closed
}

fn Review.check_open(self) {
  if @status is not :open { fail Refusal.finished }
}

fn Review.check_may_finish(self, by: Str, lead: Str) {
  @check_open()
  if not @involves(by) and by != lead { fail Refusal.bystander }
}

// Finds a reviewer for each of these paths from its shortlist, preferring one who's a reviewer
// already. Those who are `recalled` are about to lose their approval in any case.
fn Review.assign(
  self,
  paths: [FilePath],
  ranks: Map<Person, Rank>,
  recalled: Set<Person>,
  ownership: Ownership,
  load: fn(Str) -> Int,
  is_away: fn(Str) -> Bool,
  asked_for: Person? = none,
) -> List<File> {
  claim result.size == paths.size
  claim every at in 0..paths.size { result[at].path == paths[at] }
  claim every path in paths {
    any file in result { file.path == path }
  }

  claim every file in result { @is_well_placed(file, ownership) }
  claim every file in result {
    if asked_for is some(person) and ownership.may_review(person, file.path, @author) {
      is_outranked = any other, _ in ranks {
        ownership.may_review(other, file.path, @author) and selection.outranks(other, person, ranks)
      }

      file.reviewer == person or is_away(person) or is_outranked
    }
  }

  claim every file in result {
    (file.reviewer is some(person) and ranks.has(person))
      or @spares_those_away(file, ownership, is_away)
  }

  claim every file in result {
    every other, rank in ranks {
      if ownership.may_review(other, file.path, @author) {
        file.reviewer is some(person)
          and ranks.has(person)
          and not selection.outranks(other, person, ranks)
          and (ranks[person] <= rank or (asked_for == person and not is_away(person)))
      }
    }
  }

  // Another file would cancel an approval, so those who haven't given one come first.
  current = @reviewers.keys().sorted_by(person => @has_approved(person))
  approved = Set.of(current.filter(person => @has_approved(person) and not recalled.has(person)))
  seated = current.filter(person => not approved.has(person))
  candidates = paths.map(path => {
    selection.shortlist(ownership.reviewers_for(path, @author), ranks, is_away, asked_for)
  })

  chosen = selection.choose(candidates, seated, approved, load)
  List.filled_by(paths.size, at => File { path: paths[at], reviewer: chosen[at] })
}

// Makes the reviewers those of `files`. Any who are new or `recalled` have to review from the
// start. A question is dropped if it's for one who leaves, which calls its asker back.
fn Review.set_files(edit self, take files: List<File>, recalled: Set<Person>, entry: EntryNumber) {
  proved require @status is :open
  proved require every file in files { file.reviewer != @author }
  claim @files == old files and @author == old @author and @status == old @status
  claim if (old self).has_threads_in_order() { @has_threads_in_order() }
  claim @keeps_threads_of_those_who_stay(old self)
  claim @remembers_who_handed_over(old self)
  claim every person: Person {
    @has_approved(person)
      == ((old self).has_approved(person)
        and not recalled.has(person)
        and any file in @files { file.reviewer == person })
  }

  claim every person, reviewer in @reviewers {
    reviewer.files_changed_in
      == if recalled.has(person) { entry } else { (old self).files_changed_in(person) else entry }
  }

  claim @blames_new_duties_on(entry, old self) and @last_move == entry
  claim every person, reviewer in @reviewers {
    reviewer.called_by == entry
      or (not recalled.has(person)
        and reviewer.called_by == (old @reviewers).get(person)?.called_by)
  }

  staying = reviewers_of(files)
  var reviewers = Map<Person, Reviewer>()
  for at, file in files {
    invariant every person: Person {
      reviewers.has(person) == any done in files[..at] { done.reviewer == person }
    }

    invariant every person, reviewer in reviewers {
      reviewer.has_approved == (@has_approved(person) and not recalled.has(person))
    }

    invariant every person, reviewer in reviewers {
      reviewer.files_changed_in
        == if recalled.has(person) { entry } else { @files_changed_in(person) else entry }
    }

    invariant every person, reviewer in reviewers {
      reviewer.called_by == entry
        or (reviewer.called_by == @reviewers.get(person)?.called_by
          and not recalled.has(person)
          and not @has_asked_outside(person, staying))
    }

    person = file.reviewer else continue
    reviewers[person] = match @reviewers.get(person) {
      some(reviewer) if not recalled.has(person) => Reviewer {
        ..reviewer,
        called_by: if @has_asked_outside(person, staying) { entry } else { reviewer.called_by },
      }
      else => Reviewer { files_changed_in: entry, called_by: entry }
    }
  }

  author = @author
  @threads.retain(
    thread => [thread.by, thread.to].all(person => person == author or reviewers.has(person))
  )
  @handed_over.retain(person => not reviewers.has(person))
  @files = files
  @reviewers = reviewers
  @last_move = entry
}

fn Review.has_asked_outside(self, person: Str, reviewers: Set<Person>) -> Bool {
  @threads.any(
    thread => thread.by == person and thread.to != @author and not reviewers.has(thread.to)
  )
}
