// Questions and objections, and the answers that settle them.
part of review

// Past this, each person can still have one question and one objection open.
const max_shared_threads = 200

pub type ThreadKind = question | objection

// A question or an objection that hasn't been settled.
pub data Thread { entry: EntryNumber, kind: ThreadKind, by: Person, to: Person }

pub fn Review.ask(edit self, by: Str, to: Str, entry: EntryNumber) {
  @check_open()
  if not @involves(by) { fail Refusal.bystander }
  if not @involves(to) or to == by { fail Refusal.cannot_be_asked }
  @open_thread(Thread { entry, kind: :question, by, to })
}

pub fn Review.object(edit self, by: Str, entry: EntryNumber) {
  @check_open()
  if not @reviewers.has(by) { fail Refusal.not_reviewer }
  @open_thread(Thread { entry, kind: :objection, by, to: @author })
  @reviewers[by].has_approved = false
}

fn Review.open_thread(edit self, take thread: Thread) {
  proved require @status is :open and @involves(thread.by) and @involves(thread.to)

  has_one = @threads.any(other => other.by == thread.by and other.kind == thread.kind)
  if has_one and @threads.size >= max_shared_threads { fail Refusal.too_many_open }
  if thread.kind is :objection and not @objectors.has(thread.by) {
    @objectors[thread.by] = thread.entry
  }

  @last_move = thread.entry
  @threads.push(thread)
}

// Settles the question or objection in entry `to`. The one who raised it may withdraw it this way.
pub fn Review.answer(edit self, by: Str, to: EntryNumber, entry: EntryNumber) {
  claim if succeeds { old @status is :open and (old self).involves(by) }
  claim if succeeds {
    any thread in old @threads { thread.entry == to and (by == thread.to or by == thread.by) }
  }

  claim if fails and old @status is :open and (old self).has_threads_in_order() {
    not any thread in old @threads { thread.entry == to and (by == thread.to or by == thread.by) }
  }

  claim if (old self).has_threads_in_order() { @has_threads_in_order() }

  @check_open()
  at = @threads.find_where(thread => thread.entry == to) else fail Refusal.nothing_to_answer
  if by != @threads[at].to and by != @threads[at].by { fail Refusal.not_yours_to_answer }

  thread = @threads.remove(at)
  if edit @reviewers.get(thread.by) is some(reviewer) { reviewer.called_by = entry }
  @last_move = entry
}

pub spec fn Review.has_threads_in_order(self) -> Bool {
  every at, thread in @threads {
    every earlier in 0..at { @threads[earlier].entry < thread.entry }
  }
}

pub spec fn Review.involves_both(self, thread: Thread) -> Bool {
  @involves(thread.by) and @involves(thread.to)
}

pub spec fn Review.keeps_threads_of_those_who_stay(self, earlier: Review) -> Bool {
  every thread: Thread {
    @threads.has(thread) == (earlier.threads.has(thread) and @involves_both(thread))
  }
}
