fn kite() -> Ownership {
  Ownership {
    lead: "lea",
    folders: Map.of_pairs([("net/", ["ann"]), ("ui/", ["bo"]), ("docs/", ["cy", "bo", "ann"])]),
  }
}

fn paths(words: Str) -> Set<FilePath> { Set.of(words.words().map(word => FilePath(word))) }

// Zed proposes a change to these files.
fn proposed(files: Str) -> Review { Review("zed", paths(files), kite(), _ => 0) }

fn Review.summary(self) -> Text {
  @duties().map(duty => "{duty.person} {duty.task.name} {duty.cause}").join(", ")
}

test "a new proposal waits on each of its reviewers" {
  expect proposed("net/a net/b").summary() == "ann review 1"
  expect proposed("net/a ui/a docs/a").summary() == "ann review 1, bo review 1"
}

test "a proposal that nobody else can review waits on its author" {
  expect Review("lea", paths("README"), kite(), _ => 0).summary() == "lea merge 1"
}

test "the last approval passes the turn to the author, who merges" {
  var review = proposed("net/a ui/a")
  review.approve("bo", 1, 2)
  expect review.summary() == "ann review 1"
  expect review.merge("zed", "lea") fails :not_ready

  review.approve("ann", 1, 3)
  expect review.summary() == "zed merge 3"
  expect review.merge("cy", "lea") fails :bystander
  review.merge(each("zed", "ann", "lea"), "lea")
  expect review.status is :merged and review.summary() == ""
}

test "only a reviewer approves, and only what exists" {
  var review = proposed("net/a")
  expect review.approve(each("zed", "bo", "lea"), 1, 2) fails :not_reviewer
  expect review.approve("ann", 2, 2) fails :no_such_entry
}

test "a closed proposal waits on nobody, and stays closed" {
  var review = proposed("net/a")
  expect review.close("bo", "lea") fails :bystander
  review.close(each("zed", "ann", "lea"), "lea")
  expect review.summary() == ""
  expect review.approve("ann", 1, 3) fails :finished
  expect review.merge("zed", "lea") fails :finished
}

test "a reviewer's question passes their turn to the author, and the answer passes it back" {
  var review = proposed("net/a ui/a")
  review.ask("ann", "zed", 2)
  expect review.summary() == "zed answer_question 2, bo review 1"
  review.answer("zed", 2, 3)
  expect review.summary() == "ann review 3, bo review 1"
}

test "a reviewer waits until all that they raised is settled" {
  var review = proposed("net/a")
  review.ask("ann", "zed", 2)
  review.object("ann", 3)
  review.answer("zed", 2, 4)
  expect review.summary() == "zed address_objection 3"
  review.answer(each("zed", "ann"), 3, 5)
  expect review.summary() == "ann review 5"
}

test "two people who ask each other both have the turn" {
  var review = proposed("net/a ui/a")
  review.ask("ann", "bo", 2)
  review.ask("bo", "ann", 3)
  expect review.summary() == "bo answer_question 2, ann answer_question 3"
}

test "asking about an objection puts only that reviewer's on hold" {
  var review = proposed("net/a ui/a")
  review.object("ann", 2)
  review.object("bo", 3)
  review.ask("zed", "ann", 4)
  expect review.summary() == "zed address_objection 3, ann answer_question 4"
  review.answer("ann", 4, 5)
  expect review.summary() == "zed address_objection 2, zed address_objection 3"
}

test "an approval withdraws the reviewer's objections, but their question still holds up a merge" {
  var review = proposed("net/a")
  review.object("ann", 2)
  review.ask("ann", "zed", 3)
  review.approve("ann", 3, 4)
  expect review.summary() == "zed answer_question 3"
  expect review.merge("zed", "lea") fails :not_ready
  review.answer("zed", 3, 5)
  expect review.summary() == "zed merge 5"
}

test "an objection takes back an approval" {
  var review = proposed("net/a")
  review.approve("ann", 1, 2)
  review.object("ann", 3)
  review.answer("zed", 3, 4)
  expect review.summary() == "ann review 4"
}

test "questions, objections and answers stay among those involved" {
  var review = proposed("net/a ui/a")
  expect review.ask("cy", "zed", 2) fails :bystander
  expect review.ask("ann", each("cy", "ann"), 2) fails :cannot_be_asked
  expect review.object(each("zed", "cy"), 2) fails :not_reviewer

  review.ask("ann", "zed", 2)
  expect review.answer(each("bo", "cy"), 2, 3) fails :not_yours_to_answer
  expect review.answer("zed", 1, 3) fails :nothing_to_answer
}

test "at most 200 questions and objections are open" {
  var review = proposed("net/a")
  for entry in 2..202 { review.ask("ann", "zed", entry) }
  expect review.object("ann", 202) fails :too_many_open
  review.answer("zed", 2, 202)
  review.object("ann", 203)
}
