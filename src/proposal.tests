fn kite() -> Ownership {
  Ownership { lead: "lea", folders: Map.of_pairs([("net/", ["ann"]), ("ui/", ["bo"])]) }
}

fn at(hours: Int) -> Moment { Moment.from_seconds(hours * 3_600) }

fn proposed() -> Proposal {
  Proposal("zed", "Retry", Set.of<FilePath>(["net/a", "ui/a"]), at(0), kite(), _ => 0)
}

fn Proposal.play(edit self, hours: Int, by: Str, move: Move) {
  @apply(by, move, at(hours), kite(), _ => 0)
}

fn Proposal.totals(self, hours: Int) -> List<Int> {
  people: List<Person> = ["zed", "ann", "bo"]
  people.map(person => @waits.of(person).total(at(hours)) / 1h)
}

test "each person's time follows their own turns, and stops at the merge" {
  var proposal = proposed()
  proposal.play(1, "ann", :ask("zed"))
  proposal.play(4, "zed", :answer(2))
  proposal.play(6, "ann", :approve(3))
  expect proposal.totals(10) == [3, 3, 10]

  proposal.play(10, "bo", :approve(4))
  proposal.play(12, "zed", :merge)
  expect proposal.totals(99) == [5, 3, 10]
}

test "neither a comment nor a revision restarts a turn that's under way" {
  var proposal = proposed()
  proposal.play(5, each("cy", "zed", "ann"), :comment)
  proposal.play(6, "zed", :revise(Set.of<FilePath>(["net/a"]), Set()))
  expect proposal.waits.of("ann").running_since == at(0)
}

test "asking a question and withdrawing it wipes out no time" {
  var proposal = proposed()
  proposal.play(5, "ann", :ask("zed"))
  proposal.play(5, "ann", :answer(2))
  expect proposal.totals(7) == [0, 7, 7]
}
