import bytes
import codec
import ./fakes { FakeRoster }
import ./ownership { Ownership }

fn kite() -> Ownership {
  Ownership { lead: "lea", folders: Map.of_pairs([("net/", ["ann"]), ("ui/", ["bo"])]) }
}

fn at(hours: Int) -> Moment { Moment.from_seconds(hours * 3_600) }

fn proposed() -> Proposal {
  Proposal("zed", "Retry", Set.of<FilePath>(["net/a", "ui/a"]), at(0), FakeRoster(kite()))
}

fn Proposal.play(edit self, hours: Int, by: Str, move: Move) {
  @apply(by, move, at(hours), FakeRoster(kite()))
}

fn Proposal.totals(self, hours: Int) -> List<Int> {
  people: List<Person> = ["zed", "ann", "bo"]
  people.map(person => @waits.of(person).total(at(hours)) / 1h)
}

test "each person's time follows their own turns, and stops at the merge" {
  var proposal = proposed()
  proposal.play(1, "ann", :ask("zed"))
  proposal.play(4, "zed", :answer(2))
  proposal.play(6, "ann", :approve(3))
  expect proposal.totals(10) == [3, 3, 10]

  proposal.play(10, "bo", :approve(4))
  proposal.play(12, "zed", :merge)
  expect proposal.totals(99) == [5, 3, 10]
}

test "neither a comment nor a revision restarts a turn that's under way" {
  var proposal = proposed()
  proposal.play(5, each("cy", "zed", "ann"), :comment)
  proposal.play(6, "zed", :revise(Revision { changed: Set.of<FilePath>(["net/a"]) }))
  expect proposal.waits.of("ann").running_since == at(0)
}

test "asking a question and withdrawing it wipes out no time" {
  var proposal = proposed()
  proposal.play(5, "ann", :ask("zed"))
  proposal.play(5, "ann", :answer(2))
  expect proposal.totals(7) == [0, 7, 7]
}

test "an objector stays one, with their first objection, whatever becomes of it" {
  var proposal = proposed()
  proposal.play(1, "bo", :ask("zed"))
  proposal.play(2, "ann", :object)
  proposal.play(3, "ann", :object)
  proposal.play(4, "ann", each(Move.answer(3), :approve(4)))
  proposal.play(5, "zed", :revise(Revision { removed: Set.of<FilePath>(["net/a"]) }))
  expect proposal.review.objectors == Map.of_pairs([("ann", 3)])
}

// The first version saved this after Bo, Ann and then Bo again had objected, and Lea had asked a
// question and approved.
const first_version_row =
  "hGwtyzYUO7ZQRVJldHJ5geZEaEN6ZWSC/86M3AAbAKST1kNsZWGC/86M3BwAkE5aA+BDYW5ugv/O"
    + "jNwcAEgnrQHgQmJvgv/OjNwbAKST1uAGhnd+4J6kzfjTbeks9aMCscli+0VuZXQvYUNhbm5EdWkvYUJib0ZSRUFETUVD"
    + "bGVhpARhClAdUDu/mEN6ZWQCwAPeQmJvQ3plZAPAA95DYW5uQ3plZATAA95CYm9DemVkBcCQrkNsZWHAlxcGZkNhbm6D"
    + "Y1zwXg/uAQEAQmJvg2Nc8F4P7gEBAENsZWGDY1zwXg/uAQEBQ3plZA=="

test "a proposal that the first version saved opens, and its open objections count" {
  row = codec.from_base64(first_version_row) else panic("it's base64")
  proposal = bytes.read_row<Proposal>(row) else panic("the row can't be read")
  expect proposal.review.objectors == Map.of_pairs([("bo", 2), ("ann", 3)])
  expect proposal.review.threads.size == 4 and proposal.review.has_approved("lea")
  expect proposal.totals(10) == [9, 2, 1]
}
