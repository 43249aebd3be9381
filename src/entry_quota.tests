// The quota of 2,000 entries that a person may write in 24 hours.
import json
import server/scenarios { kill, start }
import ./changes { make_move }
import ./fakes { accepts, propose_a_file, set_maintainers }
import ./proposal { Move }
import ./scenes {
  approve, count_accepted, object, post, propose, set_up_kite, sign_up, Team, with_server,
}
import ./state { Entry, ProposalKey, State }

// Stores comments of this person's, in a project of their own.
fn add_comments(edit state: State, by: Str, count: Int, age: Duration = 0s) {
  entry = Entry { by, at: Moment.epoch() - age, event: :moved(:comment), text: "" }
  for number in 1..=count { state.entries.put((by, 1, number), entry) }
}

test "a person writes at most 2,000 entries in 24 hours, whatever others have written" {
  (count, age, has_room) = each((2_000, 23h, true), (2_001, 23h, false), (2_001, 24h, true))
  var state = State {}
  add_comments(edit state, "zed", 1)
  expect accepts(edit state, "bob", (it, _) => add_comments(edit it, "bob", count, age)) == has_room
}

// Lea is the lead, and Ann reviews whatever isn't hers.
type Writer = ann | lea | zed

// The three have room for nine entries in all, so longer lists would only repeat refusals.
type Commenters = List<Writer> where it.size <= 4
type Discussions = List<Discussion> where it.size <= 12

// Its author posts a proposal, these people comment, and then one of those who may closes it.
data Discussion { author: Writer, commenters: Commenters, closer: Writer }
  where closer is not :zed or author is :zed

test "every entry counts toward the 2,000, but for closing someone else's proposal" (
  discussions: Discussions,
) {
  var state = State {}, room = [3, 3, 3]
  set_maintainers(edit state, ["ann"])
  for writer in Writer.all { add_comments(edit state, writer.name, 1_997) }

  for Discussion { author, commenters, closer } in discussions {
    is_posted = accepts(edit state, author.name, (it, tx) => { _ = propose_a_file(edit it, tx) })

    expect is_posted == (room[Int(author)] > 0)
    if not is_posted { continue }
    room[Int(author)] -= 1

    key: ProposalKey = ("kite", state.proposals.size())
    for (by, move) in commenters.map(by => (by, Move.comment)) + [(closer, Move.close)] {
      is_free = move is :close and by != author
      is_made =
        accepts(edit state, by.name, (it, tx) => { _ = make_move(edit it, tx, key, move, "") })
      expect is_made == (is_free or room[Int(by)] > 0)
      if is_made and not is_free { room[Int(by)] -= 1 }
    }
  }
}

test "a day has room for 2,000 entries, of the longest text or of 1,000 ordinary paths"
    with scenarios {
  set_time_limit(5m)
  with_server(() => {
    zed = set_up_kite().zed
    paths = List.filled_by(1_000, i => "net/{i}/".pad_end(60, 'a'))
    revision = json.object().put("changed", paths).finish()
    for _ in 0..15 { expect propose(zed, paths.join(" ")).status() == 201 }
    for _ in 0..50 { expect post(zed, "revisions", revision).status() == 201 }

    comment = json.object().put("text", "a".repeat(16_000)).finish()
    expect count_accepted(2_000, _ => post(zed, "comments", comment)) == 1_935
  })
}

test "a maintainer who has closed 2,000 of a stranger's proposals can still object" with scenarios {
  set_time_limit(5m)
  with_server(() => {
    Team { ann, zed, .. } = set_up_kite()
    eve = sign_up("eve")
    _ = propose(zed, "net/a")
    approve(ann, seen: 1)
    expect count_accepted(2_001, _ => propose(eve, "net/a")) == 2_000
    expect post(eve, "close", `{}`, number: 2).status() == 409

    expect count_accepted(2_000, i => post(ann, "close", `{}`, number: 2 + i)) == 2_000
    kill()
    start([])
    object(ann)
    expect post(zed, "merge", `{}`).text_at("error") == "not_ready"
  })
}
