import sim
import ./fakes { FakeRoster }

fn kite() -> Ownership {
  Ownership {
    lead: "lea",
    folders: Map.of_pairs([("net/", ["ann"]), ("ui/", ["bob"]), ("docs/", ["cyd", "bob", "ann"])]),
  }
}

fn paths(words: Str) -> Set<FilePath> { Set.of(words.words().map(word => FilePath(word))) }

// Zed proposes a change to these files.
fn proposed(files: Str) -> Review { Review("zed", paths(files), FakeRoster(kite())) }

fn Review.summary(self) -> Text {
  @duties().map(duty => "{duty.person} {duty.task.name} {duty.cause}").join(", ")
}

test "a new proposal waits on each of its reviewers" {
  expect proposed("net/a net/b").summary() == "ann review 1"
  expect proposed("net/a ui/a docs/a").summary() == "ann review 1, bob review 1"
}

test "a proposal that nobody else can review waits on its author" {
  expect Review("lea", paths("README"), FakeRoster(kite())).summary() == "lea merge 1"
}

test "the last approval passes the turn to the author, who merges" {
  var review = proposed("net/a ui/a")
  review.approve("bob", 1, 2)
  expect review.summary() == "ann review 1"
  expect review.merge("zed", "lea") fails :not_ready

  review.approve("ann", 1, 3)
  expect review.summary() == "zed merge 3"
  expect review.merge("cyd", "lea") fails :bystander
  review.merge(each("zed", "ann", "lea"), "lea")
  expect review.status is :merged and review.summary() == ""
}

test "only a reviewer approves, and only what exists" {
  var review = proposed("net/a")
  expect review.approve(each("zed", "bob", "lea"), 1, 2) fails :not_reviewer
  expect review.approve("ann", 2, 2) fails :no_such_entry
}

test "a closed proposal waits on nobody, and stays closed" {
  var review = proposed("net/a")
  expect review.close("bob", "lea") fails :bystander
  review.close(each("zed", "ann", "lea"), "lea")
  expect review.summary() == ""
  expect review.approve("ann", 1, 3) fails :finished
  expect review.merge("zed", "lea") fails :finished
}

test "a reviewer's question passes their turn to the author, and the answer passes it back" {
  var review = proposed("net/a ui/a")
  review.ask("ann", "zed", 2)
  expect review.summary() == "zed answer_question 2, bob review 1"
  review.answer("zed", 2, 3)
  expect review.summary() == "ann review 3, bob review 1"
}

test "a reviewer waits until all that they raised is settled" {
  var review = proposed("net/a")
  review.ask("ann", "zed", 2)
  review.object("ann", 3)
  review.answer("zed", 2, 4)
  expect review.summary() == "zed address_objection 3"
  review.answer(each("zed", "ann"), 3, 5)
  expect review.summary() == "ann review 5"
}

test "two people who ask each other both have the turn" {
  var review = proposed("net/a ui/a")
  review.ask("ann", "bob", 2)
  review.ask("bob", "ann", 3)
  expect review.summary() == "bob answer_question 2, ann answer_question 3"
}

test "asking about an objection puts only that reviewer's on hold" {
  var review = proposed("net/a ui/a")
  review.object("ann", 2)
  review.object("bob", 3)
  review.ask("zed", "ann", 4)
  expect review.summary() == "zed address_objection 3, ann answer_question 4"
  review.answer("ann", 4, 5)
  expect review.summary() == "zed address_objection 2, zed address_objection 3"
}

test "an approval withdraws the reviewer's objections, but their question still holds up a merge" {
  var review = proposed("net/a")
  review.object("ann", 2)
  review.ask("ann", "zed", 3)
  review.approve("ann", 3, 4)
  expect review.summary() == "zed answer_question 3"
  expect review.merge("zed", "lea") fails :not_ready
  review.answer("zed", 3, 5)
  expect review.summary() == "zed merge 5"
}

test "an objection takes back an approval" {
  var review = proposed("net/a")
  review.approve("ann", 1, 2)
  review.object("ann", 3)
  review.answer("zed", 3, 4)
  expect review.summary() == "ann review 4"
}

test "questions, objections and answers stay among those involved" {
  var review = proposed("net/a ui/a")
  expect review.ask("cyd", "zed", 2) fails :bystander
  expect review.ask("ann", each("cyd", "ann"), 2) fails :cannot_be_asked
  expect review.object(each("zed", "cyd"), 2) fails :not_reviewer

  review.ask("ann", "zed", 2)
  expect review.answer(each("bob", "cyd"), 2, 3) fails :not_yours_to_answer
  expect review.answer("zed", 1, 3) fails :nothing_to_answer
}

test "a second objection is refused while 200 questions and objections are open" {
  var review = proposed("net/a")
  review.object("ann", 2)
  for entry in 3..202 { review.ask("ann", "zed", entry) }
  expect review.object("ann", 202) fails :too_many_open
  review.answer("zed", 2, 202)
  review.object("ann", 203)
}

test "an author who asks 200 questions can't keep a reviewer from objecting or asking" {
  var review = proposed("net/a ui/a")
  review.approve("ann", 1, 2)
  for entry in 3..203 { review.ask("zed", "bob", entry) }
  review.ask("ann", "zed", 203)
  review.object("ann", 204)
  expect not review.has_approved("ann")
  expect review.ask("ann", "zed", 205) fails :too_many_open
  expect review.object("ann", 205) fails :too_many_open
}

fn Review.push(edit self, changed: Str, removed: Str, entry: EntryNumber) {
  revision = Revision { changed: paths(changed), removed: paths(removed) }
  @revise("zed", revision, entry, FakeRoster(kite()))
}

fn approved_by_both() -> Review {
  var review = proposed("net/a net/b ui/a")
  review.approve("ann", 1, 2)
  review.approve("bob", 2, 3)
  review
}

test "editing, adding or removing a file cancels only its reviewer's approval" {
  var review = approved_by_both()
  (changed, removed) = each(("net/a", ""), ("net/new", ""), ("", "net/b"))
  review.push(changed, removed, 4)
  expect review.summary() == "ann review 4" and review.has_approved("bob")
}

test "a file that needs a new reviewer cancels nobody's approval" {
  var review = approved_by_both()
  review.push("README", "", 4)
  expect review.summary() == "lea review 4"
}

test "a new file goes to a reviewer who hasn't approved, if there's a choice" {
  var review = proposed("net/a ui/a")
  review.approve("ann", 1, 2)
  review.push("docs/a", "", 3)
  expect review.summary() == "bob review 3" and review.has_approved("ann")
}

test "a new file costs no approval if it can go to someone who has to review anyway" {
  var review = approved_by_both()
  review.push(each("ui/a docs/a", "ui/new docs/a"), "", 4)
  expect review.summary() == "bob review 4" and review.has_approved("ann")
}

test "a reviewer whose last file is removed leaves, with their questions" {
  var review = proposed("net/a ui/a")
  review.ask("bob", "zed", 2)
  review.ask("ann", "bob", 3)
  review.push("", "ui/a", 4)
  expect review.summary() == "ann review 4" and not review.involves("bob")
}

test "a revision settles only the objections of those whose files it changes" {
  var review = proposed("net/a ui/a")
  review.object("ann", 2)
  review.object("bob", 3)
  review.push("ui/a", "", 4)
  expect review.summary() == "zed address_objection 2, bob review 4"
}

test "a revision doesn't answer a question" {
  var review = proposed("net/a")
  review.ask("ann", "zed", 2)
  review.push("net/a", "", 3)
  expect review.summary() == "zed answer_question 2"
}

test "an approval is refused only if the reviewer's own files changed after they looked" {
  var review = proposed("net/a ui/a")
  review.push("net/a", "", 2)
  expect review.approve("ann", 1, 3) fails :files_changed
  review.approve("bob", 1, 3)
  review.approve("ann", 2, 4)
}

test "a revision has to be the author's, and make sense" {
  var review = proposed("net/a")
  revision = Revision { changed: paths("net/a") }
  expect review.revise("ann", revision, 2, FakeRoster(kite())) fails :not_author
  expect review.push("", "", 2) fails :nothing_changed
  expect review.push("", "net/b", 2) fails :cannot_be_removed
  expect review.push("net/a", "net/a", 2) fails :cannot_be_removed
  expect review.push("", "net/a", 2) fails :file_count

  review.push(List.filled_by(999, i => "ui/{i}").join(" "), "", 2)
  expect review.push("ui/more", "", 3) fails :file_count
  review.push("ui/more", "net/a", 3)
}

// The same table, with a new list of maintainers for one folder.
fn kite_with(folder: Str, maintainers: List<Person>) -> Ownership {
  var ownership = kite()
  ownership.folders[folder] = maintainers
  ownership
}

test "a reviewer who still maintains their files keeps them" {
  var review = approved_by_both()
  expect not review.reassign(4, FakeRoster(kite_with("net/", ["cyd", "ann"])))
  expect review.summary() == "zed merge 3"
}

test "the approval of someone who's no longer a maintainer doesn't count" {
  var review = approved_by_both()
  expect review.reassign(4, FakeRoster(kite_with("net/", ["cyd"])))
  expect review.summary() == "cyd review 4" and review.has_approved("bob")
}

test "a reviewer who gains a file has to approve again" {
  var review = approved_by_both()
  expect review.reassign(4, FakeRoster(kite_with("net/", ["cyd", "bob"])))
  expect review.summary() == "bob review 4"
  expect review.approve("bob", 3, 5) fails :files_changed
}

test "a file that only its author maintained gets a reviewer once there is one" {
  var review = Review("lea", paths("README"), FakeRoster(kite()))
  expect review.reassign(2, FakeRoster(kite_with("/", ["cyd"])))
  expect review.summary() == "cyd review 2"
}

test "a finished proposal keeps its reviewers" {
  var review = approved_by_both()
  review.merge("zed", "lea")
  expect not review.reassign(5, FakeRoster(kite_with("net/", ["cyd"])))
}

test "a reviewer who only loses a file keeps their approval" {
  var review = proposed("net/a net/tls/a")
  review.approve("ann", 1, 2)
  expect review.reassign(3, FakeRoster(kite_with("net/tls/", ["cyd"])))
  expect review.summary() == "cyd review 3" and review.has_approved("ann")
}

test "a reviewer who drops out and comes back has to approve again" {
  var review = approved_by_both()
  expect review.reassign(4, FakeRoster(kite_with("net/", ["cyd"])))
  expect review.reassign(5, FakeRoster(kite()))
  expect review.summary() == "ann review 5"
}

// Cyd may now review net/ too.
fn Review.hand(edit self, by: Str, from: Str, to: Str, entry: EntryNumber, away: Str = "") {
  @hand_over(by, from, to, entry, FakeRoster(kite_with("net/", ["ann", "cyd"]), away))
}

test "a handover is refused for the first reason that applies" {
  var review = proposed("net/a")
  for entry in 2..202 { review.ask("zed", "ann", entry) }
  review.object("ann", 202)
  expect review.hand("zed", "ann", "bob", 203, away: "bob") fails :not_yours_to_hand_over
  expect review.hand("ann", "ann", "bob", 203, away: "bob") fails :nothing_to_hand_over
  expect review.hand("ann", "ann", "cyd", 203, away: "cyd") fails :away
  expect review.hand("ann", "ann", "cyd", 203) fails :too_many_open
  review.close("zed", "lea")
  expect review.hand("zed", "ann", "bob", 204, away: "bob") fails :finished
}

test "a handover is one too many only past 200, and if it would pass on something that was raised" {
  (open, keeps_a_file, has_raised) = (each(200, 201), each(true, false), each(true, false))
  files = paths(if keeps_a_file { "net/a ui/a README" } else { "net/a ui/a" })
  var review = Review("zed", files, FakeRoster(kite_with("/", ["ann"])))
  for at in 1..open { review.ask("zed", "ann", 2 + at) }
  if has_raised { review.ask("ann", "zed", 203) } else { review.ask("bob", "ann", 203) }

  if open == 201 and has_raised and not keeps_a_file {
    expect review.hand("ann", "ann", "cyd", 204) fails :too_many_open
  } else {
    review.hand("ann", "ann", "cyd", 204)
  }

  expect review.threads.size == open
}

// The folders 0/ to 5/ each get one to three of five maintainers.
fn any_table() -> Ownership {
  var ownership = Ownership { lead: "lea" }
  for folder in 0..6 {
    drawn = List.filled_by(1 + Sim.below(3), _ => sim.one_of<Person>(["a", "b", "c", "d", "e"]))
    ownership.folders["{folder}/"] = Set.of(drawn).keys()
  }

  ownership
}

fn any_paths() -> Set<FilePath> {
  Set.of(List.filled_by(1 + Sim.below(5), _ => FilePath("{Sim.below(6)}/{Sim.below(2)}")))
}

test "a new file costs an approval only if nobody else who has to review could take it" (
  _seed: u32,
) {
  for _ in 0..20 {
    table = any_table()
    var earlier = Review("zed", any_paths(), FakeRoster(table))
    for person in earlier.reviewers.keys() {
      if Sim.below(4) > 0 { earlier.approve(person, 1, 2) }
    }

    var review = copy earlier, ownership = table, touched = Set<FilePath>()
    if Sim.below(2) == 0 {
      ownership = any_table()
      _ = review.reassign(3, FakeRoster(ownership))
    } else {
      changed = any_paths()
      removed =
        Set.of(earlier.files.map(file => file.path)).intersection(any_paths()).difference(changed)
      review.revise("zed", Revision { changed, removed }, 3, FakeRoster(ownership))
      touched = changed.union(removed)
    }

    pending = review.reviewers.keys().filter(person => not review.has_approved(person))
    for person in pending.filter(person => earlier.has_approved(person)) {
      was_touched = earlier.files.any(file => file.reviewer == person and touched.has(file.path))
      expect was_touched or review.files.any(file => {
        takers = ownership.reviewers_for(file.path, "zed").filter(other => pending.has(other))
        not earlier.files.has(file) and takers == [person]
      })
    }
  }
}

test "the files that a name doesn't win are placed just as if they had come alone, with no name" (
  _seed: u32,
) {
  (table, files) = (any_table(), any_paths())
  asked_for = sim.one_of<Person>(["a", "b", "lea", "zed"])
  others =
    files.filter(path => asked_for == "a" or not table.reviewers_for(path, "zed").has(asked_for))

  named = Review("zed", files, FakeRoster(table, away: "a"), asked_for)
  unnamed = Review("zed", others, FakeRoster(table, away: "a"))
  expect named.files.filter(file => others.has(file.path)) == unnamed.files
}
