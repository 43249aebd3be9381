import tasks
import server/saved_state
import server/scenarios { becomes_true, TestClient, wait }
import ./people { Person }
import ./review { Revision }
import ./scenes {
  inbox_size, object, post, reviewers, send_table, set_owners, set_up_kite, Team, with_server,
}

test "a new ownership table moves every open review, and the time starts afresh" with scenarios {
  with_server(() => {
    Team { lea, ann, bob, zed, .. } = set_up_kite()
    for _ in 0..25 { _ = scenes.propose(zed, "net/a") }
    _ = post(zed, "close", `{}`)
    wait(1h)

    set_owners(lea, ["net/ bob"])
    expect becomes_true(5s, () => inbox_size(ann) == 0 and inbox_size(bob) == 24)
    expect bob.get("/inbox").text_at("items.0.comment.kind") == "reassignment"
    expect bob.get("/inbox").int_at("items.0.total_seconds") < 60

    wait(1h)
    times = zed.get("/projects/kite/proposals/2")
    expect times.text_at("times.1.name") == "ann"
      and times.int_at("times.1.total_seconds") / 60 == 60
    expect zed.get("/projects/kite/proposals/1").text_at("reviewers.0.name") == "ann"
  })
}

test "a lead who empties the table can merge her own work, despite an objection" with scenarios {
  with_server(() => {
    Team { lea, ann, .. } = set_up_kite(["/ ann"])
    _ = scenes.propose(lea, "a")
    object(ann)
    set_owners(lea, [])
    wait(5s)

    entries = lea.get("/projects/kite/proposals/1/entries")
    expect entries.text_at("entries.2.kind") == "reassignment"
    expect not entries.json_at("entries.2").contains(`"by"`)
    expect lea.get("/projects/kite/proposals/1").json_at("unreviewed_files") == `["a"]`
    expect inbox_size(ann) == 0
    inbox = lea.get("/inbox")
    expect inbox.text_at("items.0.task") == "merge" and inbox.int_at("items.0.comment.entry") == 3
    expect post(lea, "merge", `{}`).status() == 201
  })
}

test "a reviewer whose files a table all moves still counts as having to review" with scenarios {
  with_server(() => {
    Team { lea, bob, zed, .. } = set_up_kite(["net/ ann", "ui/ bob", "doc/ cyd"])
    _ = scenes.propose(zed, "net/a ui/b doc/c")
    set_owners(lea, ["net/ cyd", "doc/ cyd", "ui/ cyd ann"])
    wait(5s)
    expect reviewers(zed) == "cyd: doc/c net/a, ann: ui/b" and inbox_size(bob) == 0
  })
}

test "whatever fails, a table that was saved reaches each proposal once" with scenarios {
  with_server(() => {
    Team { lea, ann, bob, zed, .. } = set_up_kite()
    for _ in 0..3 { _ = scenes.propose(zed, "net/a") }
    reply = simulate(() => {
      sent = send_table(lea, ["net/ bob"])
      wait(1s)
      sent
    })

    is_saved = lea.get("/projects/kite").text_at("owners.0.maintainers.0") == "bob"
    if reply.end is :status(200) { expect is_saved }
    wait(2m)
    expect (inbox_size(ann), inbox_size(bob)) == if is_saved { (0, 3) } else { (3, 0) }
    expect zed.get("/projects/kite/proposals/3").int_at("last_entry")
      == if is_saved { 2 } else { 1 }
  })
}

test "a merge that races with a new table comes before it, or waits for the new maintainer"
    with scenarios {
  with_server(() => {
    Team { lea, ann, bob, zed, .. } = set_up_kite()
    _ = scenes.propose(zed, "net/a")
    _ = post(ann, "approvals", `{"seen":1}`)
    statuses = simulate(only: [], () => tasks.map_index(2, i => if i == 0 {
      send_table(lea, ["net/ bob"]).status()
    } else {
      post(zed, "merge", `{}`).status()
    }))

    wait(5s)
    shown = zed.get("/projects/kite/proposals/1")
    outcome = "{statuses[1]} {shown.text_at("status")} {shown.text_at("reviewers.0.name")}"
    expect statuses[0] == 200
    expect outcome == if inbox_size(bob) == 0 { "201 merged ann" } else { "409 open bob" }
  })
}

test "a table that's replaced partway through its sweep leaves no proposal behind" with scenarios {
  with_server(() => {
    Team { lea, ann, bob, zed, .. } = set_up_kite()
    for _ in 0..40 { _ = scenes.propose(zed, "net/a") }
    set_owners(lea, ["net/ bob"])
    wait(50ms)
    set_owners(lea, ["net/ lea"])
    wait(5s)

    expect (inbox_size(ann), inbox_size(bob), inbox_size(lea)) == (0, 0, 40)

    // The first sweep had reached the first proposal, but not the last.
    expect zed.get("/projects/kite/proposals/1").int_at("last_entry") == 3
    expect zed.get("/projects/kite/proposals/40").int_at("last_entry") == 2
  })
}

type Hours = Int where -48 <= it <= 48
type Mishap = power_cut | closing | clock_moved(Hours) | table_saved_again

test "a sweep that's disturbed partway through still reaches every open proposal" (
  mishaps: [Mishap; 3],
) with scenarios {
  set_time_limit(5m)
  with_server(() => {
    Team { lea, ann, bob, zed, .. } = set_up_kite()
    for _ in 0..40 { _ = scenes.propose(zed, "net/a") }
    set_owners(lea, ["net/ bob"])
    wait(50ms)
    expect 0 < inbox_size(bob) < 40

    for mishap in mishaps {
      match mishap {
        :power_cut => {
          scenarios.power_loss()
          scenarios.start([])
        }
        :closing => _ = post(zed, "close", `{}`)
        :clock_moved(hours) => scenarios.move_clock(1h * hours)
        :table_saved_again => set_owners(lea, ["net/ bob"])
      }
    }

    wait(2m)
    expect (inbox_size(ann), inbox_size(bob)) == (0, if mishaps.has(:closing) { 39 } else { 40 })
  })
}

fn as_person(person: Str) -> Tx { saved_state.fake_tx(person, Moment.epoch()) }

fn set_maintainers(edit state: State, maintainers: List<Person>) {
  ownership = Ownership { lead: "lea", folders: Map.of_pairs([("/", maintainers)]) }
  state.projects.put("kite", Project { ownership })
}

test "a removed maintainer's approval doesn't count, even before the sweep has come" {
  var state = State {}
  set_maintainers(edit state, ["ann"])
  key = propose(edit state, as_person("zed"), "kite", "Retry", "", Set.of<FilePath>(["a"]))
  _ = make_move(edit state, as_person("ann"), key, :approve(1), "")

  set_maintainers(edit state, ["bob"])
  expect make_move(edit state, as_person("zed"), key, :merge, "") fails error.Error {
    status: 409,
    ..,
  }
}

test "a revision that comes before the sweep can't choose who gets the files that the table moves" {
  var state = State {}
  set_maintainers(edit state, ["ann"])
  key = propose(edit state, as_person("zed"), "kite", "Retry", "", Set.of<FilePath>(["a"]))

  set_maintainers(edit state, ["bob", "cyd"])
  move = Move.revise(Revision { changed: Set.of<FilePath>(["a", "b"]), asked_for: "cyd" })
  proposal = make_move(edit state, as_person("zed"), key, move, "")
  expect proposal.review.files.map(file => file.reviewer) == ["bob", "cyd"]
  expect state.entries.all().values().map(entry => entry.asked_for) == [none, none, "cyd"]
}

// Makes the change only if the rules allow it, and returns whether they do.
fn State.accepts(edit self, by: Str, make_edit: fn(edit State, Tx) fails error.Error) -> Bool {
  var after = copy self, tx = as_person(by)
  make_edit(edit after, tx)
  saved_state.run_rules(self, after, edit tx)
  if tx.broken_rule is none { self = after }
  tx.broken_rule is none
}

// Lea is the lead, and Ann reviews whatever isn't hers.
type Writer = ann | lea | zed

// The three have room for nine entries in all, so longer lists would only repeat refusals.
type Commenters = List<Writer> where it.size <= 4
type Discussions = List<Discussion> where it.size <= 12

// Its author posts a proposal, these people comment, and then one of those who may closes it.
data Discussion { author: Writer, commenters: Commenters, closer: Writer }
  where closer is not :zed or author is :zed

test "every entry counts toward the 2,000, but for closing someone else's proposal" (
  discussions: Discussions,
) {
  var state = State {}, room = [3, 3, 3]
  set_maintainers(edit state, ["ann"])
  for writer in Writer.all {
    entry = Entry { by: writer.name, at: Moment.epoch(), event: :moved(:comment), text: "" }
    for number in 1..=1_997 { state.entries.put(("other", Int(writer), number), entry) }
  }

  for Discussion { author, commenters, closer } in discussions {
    is_posted = state.accepts(author.name, (it, tx) => {
      _ = propose(edit it, tx, "kite", "Retry", "", Set.of<FilePath>(["a"]))
    })

    expect is_posted == (room[Int(author)] > 0)
    if not is_posted { continue }
    room[Int(author)] -= 1

    key: ProposalKey = ("kite", state.proposals.size())
    for (by, move) in commenters.map(by => (by, Move.comment)) + [(closer, Move.close)] {
      is_free = move is :close and by != author
      is_made = state.accepts(by.name, (it, tx) => { _ = make_move(edit it, tx, key, move, "") })
      expect is_made == (is_free or room[Int(by)] > 0)
      if is_made and not is_free { room[Int(by)] -= 1 }
    }
  }
}

test "the bytes of a close count, whoever's proposal it is" {
  var state = State {}
  set_maintainers(edit state, ["ann"])
  key = propose(edit state, as_person("zed"), "kite", "Retry", "", Set.of<FilePath>(["a"]))
  closer = each("ann", "zed")
  state.usage.put(closer, quotas.Usage { since: Moment.epoch(), bytes: 49_990_000 })
  for (size, has_room) in [(16_000, false), (1_000, true)] {
    text = "a".repeat(size)
    expect state.accepts(closer, (it, tx) => { _ = make_move(edit it, tx, key, :close, text) })
      == has_room
  }
}
