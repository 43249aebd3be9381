// Whose turn it is, and to do what.
part of review

pub type Task = review | answer_question | address_objection | merge

// A move that somebody owes, and the entry that's responsible for it.
pub data Duty { person: Person, task: Task, cause: EntryNumber }

// It's a person's turn for as long as they have a duty.
pub fn Review.duties(self) -> List<Duty> {
  claim result.is_empty() == (@status is not :open)
  claim every person: Person {
    result.any(duty => duty.person == person) == @is_turn_of(person)
  }

  claim every duty: Duty { result.has(duty) == @is_owed(duty) }

  if @status is not :open { return [] }
  if @is_ready() {
    return [Duty { person: @author, task: :merge, cause: @last_move }]
  }

  replies = @threads.filter(thread => not @is_on_hold(thread)).map(thread => {
    task = if thread.kind is :question { Task.answer_question } else { :address_objection }
    Duty { person: thread.to, task, cause: thread.entry }
  })

  reviews = @reviewers
    .filter((person, reviewer) => not reviewer.has_approved and not @awaits_reply(person))
    .map((person, reviewer) => Duty { person, task: :review, cause: reviewer.called_by })

  replies + reviews
}

fn Review.is_ready(self) -> Bool {
  @threads.is_empty() and @reviewers.all((_, reviewer) => reviewer.has_approved)
}

fn Review.awaits_reply(self, person: Str) -> Bool { @threads.any(thread => thread.by == person) }

// An objection waits while the author has a question for the one who made it. A question is never
// on hold, or two people who had asked each other would both be waiting.
fn Review.is_on_hold(self, thread: Thread) -> Bool {
  thread.kind is :objection and @threads.any(other => {
    other.kind is :question and other.by == thread.to and other.to == thread.by
  })
}

// The rule for turns, as README.md gives it.
pub spec fn Review.is_turn_of(self, person: Str) -> Bool {
  is_asked = any thread in @threads { thread.kind is :question and thread.to == person }
  faces_objection = any objection in @threads {
    objection.kind is :objection and objection.to == person and not any question in @threads {
      question.kind is :question and question.by == person and question.to == objection.by
    }
  }

  can_review = @reviewers.has(person)
    and not @reviewers[person].has_approved
    and every thread in @threads { thread.by != person }

  can_merge = person == @author
    and @threads.is_empty()
    and every _, reviewer in @reviewers { reviewer.has_approved }

  @status is :open and (is_asked or faces_objection or can_review or can_merge)
}

// The same rule task by task, with the entry that's responsible for each.
pub spec fn Review.is_owed(self, duty: Duty) -> Bool {
  Duty { person, task, cause } = duty
  @status is :open and match task {
    :answer_question => any thread in @threads {
      thread.entry == cause and thread.kind is :question and thread.to == person
    }
    :address_objection => any objection in @threads {
      objection.entry == cause
        and objection.kind is :objection
        and objection.to == person
        and not any question in @threads {
          question.kind is :question and question.by == person and question.to == objection.by
        }
    }
    :review => @reviewers.get(person) is some(reviewer)
      and reviewer.called_by == cause
      and not reviewer.has_approved
      and every thread in @threads { thread.by != person }
    :merge => person == @author
      and @last_move == cause
      and @threads.is_empty()
      and every _, reviewer in @reviewers { reviewer.has_approved }
  }
}

// A review or a merge is put down to `entry`, unless it was already owed for the same cause.
pub spec fn Review.blames_new_duties_on(self, entry: Int, earlier: Review) -> Bool {
  every duty: Duty {
    if duty.task is :review | :merge and @is_owed(duty) {
      duty.cause == entry or earlier.is_owed(duty)
    }
  }
}
