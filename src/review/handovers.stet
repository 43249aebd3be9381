// Handovers, by which a reviewer's files pass to another maintainer.
part of review

// Gives `to` each of `from`'s files that they may review. If that's all of them, `to` also takes
// their place in the open questions and objections.
pub fn Review.hand_over(
  edit self,
  by: Str,
  from: Person,
  to: Person,
  entry: EntryNumber,
  roster: any Roster,
) {
  claim succeeds == (old self).allows_handover(by, from, to, roster)
  claim if fails { identical(self, old self) }
  claim if succeeds {
    old @status is :open
      and ((old self).involves(by)
        or by == roster.ownership().lead
        or (by == to and roster.is_away(from)))
  }

  claim if succeeds { @hands_over_files(old self, from, to, roster.ownership()) }
  claim if succeeds { @hands_over_threads(old self, from, to) }
  claim @passes_over_those_away(old self, roster)
  claim @keeps_objections(old self) and @approvals_cover_no_new_files(old self)
  claim @blames_new_duties_on(entry, old self)
  claim if (old self).has_threads_in_order() { @has_threads_in_order() }

  claim if succeeds {
    every person: Person {
      has_left = person == from and @objectors.has(from)
      @handed_over.has(person)
        == (((old @handed_over).has(person) or has_left) and not @reviewers.has(person))
    }
  }

  // Only `to` starts again.
  claim if succeeds {
    @reviewers.get(to) == Reviewer { files_changed_in: entry, called_by: entry }
  }

  claim if succeeds {
    every person: Person {
      has_left = person == from and not @reviewers.has(from)
      if person != to and not has_left {
        @has_approved(person) == (old self).has_approved(person)
          and @files_changed_in(person) == (old self).files_changed_in(person)
      }
    }
  }

  claim if succeeds {
    every person: Person {
      first = (old @objectors).get(person)
      is_new = first is none and person == to and (old @objectors).has(from)
      @objectors.get(person) == if is_new { some(entry) } else { first }
    }
  }

  @check_open()
  may_send = by == from or by == roster.ownership().lead or (by == to and roster.is_away(from))
  if not may_send { fail Refusal.not_yours_to_hand_over }
  files = @files_after_handover(from, to, roster.ownership())
  if files == @files { fail Refusal.nothing_to_hand_over }
  if roster.is_away(to) { fail Refusal.away }

  // Otherwise `from` could come back with none open and raise more, again and again.
  drops_out = files.all(file => file.reviewer != from)
  if drops_out and @threads.size > max_shared_threads and @awaits_reply(from) {
    fail Refusal.too_many_open
  }

  if @objectors.has(from) and not @objectors.has(to) { @objectors[to] = entry }

  // The threads are set aside, since `set_files` would drop those of a reviewer who leaves.
  threads = replace(edit @threads, [])
  @set_files(files, Set.of([to]), entry)
  @threads = if drops_out { pass_on(threads, from, to) } else { threads }
  if drops_out and @objectors.has(from) { @handed_over.add(from) }
  prove every person, reviewer in @reviewers {
    reviewer.called_by == entry or reviewer.called_by == (old @reviewers).get(person)?.called_by
  }

  prove every was in old @threads {
    if was.by != to and @reviewers.has(was.by) {
      any thread in @threads { thread.by == was.by }
    }
  }
}

fn Review.files_after_handover(self, from: Person, to: Person, ownership: Ownership) -> List<File> {
  @files.map(file => {
    moves = file.reviewer == from and ownership.reviewers_for(file.path, @author).has(to)
    if moves { File { ..file, reviewer: to } } else { file }
  })
}

// Puts `to` in the place of `from`, and drops the questions between the two.
fn pass_on(threads: [Thread], from: Person, to: Person) -> List<Thread> {
  threads.filter(thread => not thread.is_question_between(from, to)).map(thread => Thread {
    ..thread,
    by: if thread.by == from { to } else { thread.by },
    to: if thread.to == from { to } else { thread.to },
  })
}

fn Thread.is_question_between(self, one: Str, other: Str) -> Bool {
  @kind is :question and ((@by == one and @to == other) or (@by == other and @to == one))
}

// The handovers that are accepted, as README.md gives them.
pub spec fn Review.allows_handover(
  self,
  by: Str,
  from: Person,
  to: Person,
  roster: any Roster,
) -> Bool {
  opaque  // Its callers only need to know that two calls agree.
  may_send = by == from or by == roster.ownership().lead or (by == to and roster.is_away(from))
  gives_a_file = to != from and any file in @files {
    file.reviewer == from and roster.ownership().may_review(to, file.path, @author)
  }

  keeps_a_file = any file in @files {
    file.reviewer == from and not roster.ownership().may_review(to, file.path, @author)
  }

  has_room = @threads.size <= 200 or keeps_a_file or every thread in @threads { thread.by != from }
  @status is :open and may_send and gives_a_file and not roster.is_away(to) and has_room
}

// `to` has those of `from`'s files that they may review, and no other file has changed hands.
pub spec fn Review.hands_over_files(
  self,
  earlier: Review,
  from: Person,
  to: Person,
  ownership: Ownership,
) -> Bool {
  @files.size == earlier.files.size and every at, was in earlier.files {
    moves = was.reviewer == from and ownership.may_review(to, was.path, earlier.author)
    @files[at].path == was.path
      and @files[at].reviewer == if moves { some(to) } else { was.reviewer }
  }
}

// If `from` has dropped out, `to` stands in for them, except in a question between the two.
pub spec fn Review.hands_over_threads(self, earlier: Review, from: Person, to: Person) -> Bool {
  if @reviewers.has(from) { return @threads == earlier.threads }

  every thread: Thread {
    @threads.has(thread) == any was in earlier.threads { was.passes_on_as(thread, from, to) }
  }
}

spec fn Thread.passes_on_as(self, thread: Thread, from: Person, to: Person) -> Bool {
  thread.entry == @entry
    and thread.kind == @kind
    and thread.by == (if @by == from { to } else { @by })
    and thread.to == (if @to == from { to } else { @to })
    and (@kind is :objection or not ((@by == from and @to == to) or (@by == to and @to == from)))
}

pub spec fn Review.keeps_objections(self, earlier: Review) -> Bool {
  every was in earlier.threads {
    if was.kind is :objection {
      any thread in @threads { thread.entry == was.entry and thread.kind is :objection }
    }
  }
}

// Those who had handed over still count as such, unless they have a file again.
pub spec fn Review.remembers_who_handed_over(self, earlier: Review) -> Bool {
  every person: Person {
    @handed_over.has(person) == (earlier.handed_over.has(person) and not @reviewers.has(person))
  }
}
