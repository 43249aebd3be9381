// A proposal: its review, and the stopwatches that follow the turn as it passes.
import server/store
import ./ownership { FilePath }
import ./people { Person }
import ./review { EntryNumber, Review, Revision, Status, Thread }
import ./roster { Roster }
import ./waits { Waits }

pub type Move =
  | comment
  | ask(to: Person)
  | object
  | answer(to: EntryNumber)
  | approve(seen: EntryNumber)
  | revise(Revision)
  | merge
  | close
  | hand_over(from: Person, to: Person)

pub type Proposal {
  pub readonly title: Text,
  pub readonly review: Review,
  pub readonly waits: Waits,
  pub readonly last_entry: EntryNumber = 1,
}
  // A person's stopwatch is running just if it's their turn.
  claim every person: Person { follows_turn(@waits, @review, person) }
  // The same, in a form that can be tested when a saved proposal is read.
  // allow(slow-guard): `Review.open_thread` limits the threads.
  claim follows_turn(@waits, @review, @review.author)
    and (every person, _ in @review.reviewers { follows_turn(@waits, @review, person) })
    and (every person, _ in @waits.watches { follows_turn(@waits, @review, person) })
  // An answer names an entry, so no two threads share one.
  claim every thread in @review.threads { thread.entry <= @last_entry }
  // allow(slow-guard): `Review.open_thread` limits the threads.
  claim @review.has_threads_in_order()

spec fn follows_turn(waits: Waits, review: Review, person: Str) -> Bool {
  waits.is_running(person) == review.is_turn_of(person)
}

pub Proposal is store.Row

pub fn Proposal.new(
  author: Str,
  title: Str,
  paths: Set<FilePath>,
  now: Moment,
  roster: any Roster,
  asked_for: Person? = none,
) -> Proposal {
  claim every person: Person { result.waits.of(person).total(now) == 0s }

  review = Review(author, paths, roster, asked_for)
  var waits = Waits()
  pass_turn(edit waits, review, now)
  Proposal { title, review, waits }
}

// Makes the move, as the discussion's next entry, or fails with a Refusal.
pub fn Proposal.apply(edit self, by: Str, move: Move, now: Moment, roster: any Roster) {
  // Call `reassign` first, or someone who's no longer a maintainer could act as one.
  proved require if move is not :comment and @review.status is :open {
    @review.follows(roster.ownership())
  }

  claim succeeds == (old self).allows(by, move, roster)
  claim if fails { identical(self, old self) }
  claim if succeeds { @last_entry == old @last_entry + 1 }
  claim every person: Person { @keeps_time_of(person, old self, now) }

  // Anyone may comment, and it changes nothing. That's all that a bystander can do, unless they're
  // the lead and end the proposal or hand files over, or they take over from someone who's away.
  claim if move is :comment {
    succeeds and identical(@review, old @review) and identical(@waits, old @waits)
  }

  claim if succeeds and not (old @review).involves(by) {
    move is :comment
      or (by == roster.ownership().lead and move is :merge | :close | :hand_over(_, _))
      or (move is :hand_over(from, to) and by == to and roster.is_away(from))
  }

  claim if succeeds and (old @review).status is not :open { move is :comment }

  // An approval comes only from the reviewer themselves, and never stretches to another file.
  claim @review.approvals_cover_no_new_files(old @review)
  claim if succeeds {
    every person: Person {
      if @review.has_approved(person) and not (old @review).has_approved(person) {
        move is :approve(_) and by == person
      }
    }
  }

  // Only a revision, their own objection, or a handover to them or of all their files, costs a
  // reviewer their approval.
  claim every person: Person {
    if (old @review).has_approved(person) and not @review.has_approved(person) {
      move is :revise(_)
        or (move is :object and by == person)
        or (move is :hand_over(from, to)
          and (person == to or (person == from and not @review.reviewers.has(from))))
    }
  }

  claim if succeeds and move is :approve(_) { @review.has_approved(by) }
  claim if succeeds and move is :object { not @review.has_approved(by) }

  // Nothing that others do can silence someone who takes part. If their objection or question is
  // refused, they already have one open, which holds up the merge.
  claim if move is :object and (old @review).status is :open and (old @review).reviewers.has(by) {
    any thread in @review.threads { thread.by == by and thread.kind is :objection }
  }

  claim if move is :ask(to) and (old @review).status is :open and to != by {
    if (old @review).involves(by) and (old @review).involves(to) {
      any thread in @review.threads { thread.by == by and thread.kind is :question }
    }
  }

  // A person is an objector from their first objection on, or from when they take over from one.
  claim if succeeds {
    every person: Person {
      first = (old @review).objectors.get(person)
      takes_over =
        move is :hand_over(from, to) and to == person and (old @review).objectors.has(from)
      is_new = first is none and (takes_over or (move is :object and by == person))
      @review.objectors.get(person) == if is_new { some(@last_entry) } else { first }
    }
  }

  // An objector who drops out by a handover is out in that way until they have a file again.
  claim if succeeds {
    every person: Person {
      hands_over = move is :hand_over(from, _) and from == person and @review.objectors.has(person)
      @review.handed_over.has(person)
        == (((old @review).handed_over.has(person) or hands_over)
          and not @review.reviewers.has(person))
    }
  }

  claim @review.undoes_no_handover(old @review, roster.ownership())

  // Only a revision or a handover changes the files.
  claim if move is not :revise(_) | :hand_over(_, _) { @review.files == old @review.files }
  claim if succeeds and move is :hand_over(from, to) {
    @review.hands_over_files(old @review, from, to, roster.ownership())
  }

  claim if succeeds and move is :revise(revision) {
    @review.keeps_unaffected_approvals(old @review, revision)
      and @review.moves_no_file(old @review)
      and @review.gives_new_files_as_asked(old @review, revision.asked_for, roster)
      and @review.gives_new_files_to_objectors(old @review, revision, roster)
  }

  claim @review.passes_over_those_away(old @review, roster)

  // An approval has to have seen the last revision of its reviewer's files, or handover to them.
  claim if succeeds {
    every person, reviewer in @review.reviewers {
      is_affected = move is :revise(revision) and @review.is_affected(person, old @review, revision)
      if is_affected or (move is :hand_over(_, to) and to == person) {
        reviewer.files_changed_in == @last_entry
      } else {
        reviewer.files_changed_in == (old @review).files_changed_in(person)
      }
    }
  }

  claim if succeeds {
    @review.status == match move {
      :merge => Status.merged
      :close => :closed
      else => (old @review).status
    }
  }

  claim @review.blames_new_duties_on(@last_entry, old @review)

  // A question or an objection stays open until a move settles it.
  claim if succeeds and move is :hand_over(from, to) {
    @review.hands_over_threads(old @review, from, to) and @review.keeps_objections(old @review)
  }

  claim if succeeds and move is not :hand_over(_, _) {
    every thread: Thread {
      stays = (old @review).threads.has(thread) and not @has_settled(thread, old self, by, move)
      @review.threads.has(thread) == (stays or @has_opened(thread, by, move))
    }
  }

  entry = @last_entry + 1
  match move {
    :comment => {}
    :ask(to) => @review.ask(by, to, entry)
    :object => @review.object(by, entry)
    :answer(to) => @review.answer(by, to, entry)
    :approve(seen) => @review.approve(by, seen, entry)
    :revise(revision) => @review.revise(by, revision, entry, roster)
    :merge => @review.merge(by, roster.ownership().lead)
    :close => @review.close(by, roster.ownership().lead)
    :hand_over(from, to) => @review.hand_over(by, from, to, entry, roster)
  }

  @last_entry = entry
  if move is not :comment { pass_turn(edit @waits, @review, now) }
}

// The moves that are accepted, as README.md and NOTES.md give them.
spec fn Proposal.allows(self, by: Str, move: Move, roster: any Roster) -> Bool {
  review = @review
  if review.status is not :open { return move is :comment }

  has_room = review.threads.size < 200 or not any thread in review.threads {
    thread.by == by and (thread.kind is :objection) == (move is :object)
  }

  takes_part = by == review.author or review.reviewers.has(by)
  may_finish = takes_part or by == roster.ownership().lead
  match move {
    :comment => true
    :ask(to) =>
      takes_part and (to == review.author or review.reviewers.has(to)) and to != by and has_room
    :object => review.reviewers.has(by) and has_room
    :answer(to) => any thread in review.threads {
      thread.entry == to and (by == thread.to or by == thread.by)
    }
    :approve(seen) => review.reviewers.get(by) is some(reviewer)
      and reviewer.files_changed_in <= seen <= @last_entry
    :revise(revision) => by == review.author and review.can_be_revised(revision)
    :merge => may_finish
      and review.threads.is_empty()
      and every _, reviewer in review.reviewers { reviewer.has_approved }
    :close => may_finish
    :hand_over(from, to) => review.allows_handover(by, from, to, roster)
  }
}

// In these two, `self` is the proposal as the move left it.
spec fn Proposal.has_opened(self, thread: Thread, by: Str, move: Move) -> Bool {
  thread.entry == @last_entry and thread.by == by and match thread.kind {
    :question => move is :ask(to) and thread.to == to
    :objection => move is :object and thread.to == @review.author
  }
}

spec fn Proposal.has_settled(self, thread: Thread, earlier: Proposal, by: Str, move: Move) -> Bool {
  match move {
    :answer(to) => thread.entry == to
    :approve(_) => thread.kind is :objection and thread.by == by
    :revise(revision) => not @review.involves_both(thread)
      or (thread.kind is :objection and @review.is_affected(thread.by, earlier.review, revision))
    :comment | :ask(_) | :object | :merge | :close | :hand_over(_, _) => false
  }
}

// Brings the reviewers into line with the ownership table. If that changes anything, it's the
// discussion's next entry, and this returns true.
pub fn Proposal.reassign(edit self, now: Moment, roster: any Roster) -> Bool {
  claim every person: Person { @keeps_time_of(person, old self, now) }
  claim if @review.status is :open { @review.follows(roster.ownership()) }
  claim if (old @review).follows(roster.ownership()) { not result and identical(self, old self) }
  claim if result {
    (old @review).status is :open and @review.status is :open
  } else {
    identical(self, old self)
  }

  claim every file in (old @review).files { @review.has_path(file.path) }
  claim @review.moves_only_misplaced_files(old @review, roster.ownership())
  claim every file in @review.files {
    (old @review).files.has(file) or @review.spares_those_away(file, roster)
  }

  claim @review.keeps_approvals_without_new_files(old @review)
  claim @review.dates_new_files(old @review, @last_entry)
  claim @review.keeps_threads_of_those_who_stay(old @review)
  claim @review.blames_new_duties_on(@last_entry, old @review)
  claim identical(@review.objectors, old @review.objectors)
  claim @review.remembers_who_handed_over(old @review)

  if not @review.reassign(@last_entry + 1, roster) { return false }
  @last_entry += 1
  pass_turn(edit @waits, @review, now)
  true
}

fn pass_turn(edit waits: Waits, review: Review, now: Moment) {
  claim every person: Person { follows_turn(waits, review, person) }

  waits.hand_to(Set.of(review.duties().map(duty => duty.person)), now)
}

// The person has lost no time and gained none, and a turn that goes on still has its start.
pub spec fn Proposal.keeps_time_of(self, person: Str, earlier: Proposal, now: Moment) -> Bool {
  (before, after) = (earlier.waits.of(person), @waits.of(person))
  after.total(now) == before.total(now)
    and (after.running_since is none or after.running_since == (before.running_since else now))
}
