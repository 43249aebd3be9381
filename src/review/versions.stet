// How a Review is saved, and how one that an earlier version saved is read.
part of review

pub Review is store.Row {
  version = 2

  // The first version kept an objection only while it was open.
  fn upgrade(take old: ReviewV1) -> Review {
    ReviewV1 { author, status, files, reviewers, threads, last_move } = take old
    var objectors = Map<Person, EntryNumber>()
    for thread in threads {
      if thread.kind is :objection and not objectors.has(thread.by) {
        objectors[thread.by] = thread.entry
      }
    }

    Review { author, status, files, reviewers, threads, objectors, last_move }
  }
}

// A Review as it was saved before it had `objectors`.
type ReviewV1 {
  author: Person,
  status: Status = :open,
  files: List<File> = [],
  reviewers: Map<Person, Reviewer> = Map(),
  threads: List<Thread> = [],
  last_move: EntryNumber = 1,
}
  claim not @reviewers.has(@author)
  claim every file in @files {
    if file.reviewer is some(person) { @reviewers.has(person) }
  }
  // allow(slow-guard): there are at most `max_files` of each.
  claim every person, _ in @reviewers {
    any file in @files { file.reviewer == person }
  }
  claim every thread in @threads { thread.by == @author or @reviewers.has(thread.by) }
  claim every thread in @threads { thread.to == @author or @reviewers.has(thread.to) }
  claim if @status is :merged {
    @threads.is_empty() and every _, reviewer in @reviewers { reviewer.has_approved }
  }

pub ReviewV1 is store.Row
