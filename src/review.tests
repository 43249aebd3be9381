fn kite() -> Ownership {
  Ownership {
    lead: "lea",
    folders: Map.of_pairs([("net/", ["ann"]), ("ui/", ["bo"]), ("docs/", ["cy", "bo", "ann"])]),
  }
}

fn paths(words: Str) -> Set<FilePath> { Set.of(words.words().map(word => FilePath(word))) }

// Zed proposes a change to these files.
fn proposed(files: Str) -> Review { Review("zed", paths(files), kite(), _ => 0) }

fn Review.summary(self) -> Text {
  @duties().map(duty => "{duty.person} {duty.task.name} {duty.cause}").join(", ")
}

test "a new proposal waits on each of its reviewers" {
  expect proposed("net/a net/b").summary() == "ann review 1"
  expect proposed("net/a ui/a docs/a").summary() == "ann review 1, bo review 1"
}

test "a proposal that nobody else can review waits on its author" {
  expect Review("lea", paths("README"), kite(), _ => 0).summary() == "lea merge 1"
}

test "the last approval passes the turn to the author, who merges" {
  var review = proposed("net/a ui/a")
  review.approve("bo", 1, 2)
  expect review.summary() == "ann review 1"
  expect review.merge("zed", "lea") fails :not_ready

  review.approve("ann", 1, 3)
  expect review.summary() == "zed merge 3"
  expect review.merge("cy", "lea") fails :bystander
  review.merge(each("zed", "ann", "lea"), "lea")
  expect review.status is :merged and review.summary() == ""
}

test "only a reviewer approves, and only what exists" {
  var review = proposed("net/a")
  expect review.approve(each("zed", "bo", "lea"), 1, 2) fails :not_reviewer
  expect review.approve("ann", 2, 2) fails :no_such_entry
}

test "a closed proposal waits on nobody, and stays closed" {
  var review = proposed("net/a")
  expect review.close("bo", "lea") fails :bystander
  review.close(each("zed", "ann", "lea"), "lea")
  expect review.summary() == ""
  expect review.approve("ann", 1, 3) fails :finished
  expect review.merge("zed", "lea") fails :finished
}
