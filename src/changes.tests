import tasks
import server/scenarios { becomes_true, wait }
import ./fakes { as_person, propose_a_file, set_maintainers }
import ./review { Revision }
import ./scenes {
  inbox_size, object, post, reviewers, send_table, set_owners, set_up_kite, Team, with_server,
}

test "a new ownership table moves every open review, and the time starts afresh" with scenarios {
  with_server(() => {
    Team { lea, ann, bob, zed, .. } = set_up_kite()
    for _ in 0..25 { _ = scenes.propose(zed, "net/a") }
    _ = post(zed, "close", `{}`)
    wait(1h)

    set_owners(lea, ["net/ bob"])
    expect becomes_true(5s, () => inbox_size(ann) == 0 and inbox_size(bob) == 24)
    expect bob.get("/inbox").text_at("items.0.comment.kind") == "reassignment"
    expect bob.get("/inbox").int_at("items.0.total_seconds") < 60

    wait(1h)
    times = zed.get("/projects/kite/proposals/2")
    expect times.text_at("times.1.name") == "ann"
      and times.int_at("times.1.total_seconds") / 60 == 60
    expect zed.get("/projects/kite/proposals/1").text_at("reviewers.0.name") == "ann"
  })
}

test "a lead who empties the table can merge her own work, despite an objection" with scenarios {
  with_server(() => {
    Team { lea, ann, .. } = set_up_kite(["/ ann"])
    _ = scenes.propose(lea, "a")
    object(ann)
    set_owners(lea, [])
    wait(5s)

    entries = lea.get("/projects/kite/proposals/1/entries")
    expect entries.text_at("entries.2.kind") == "reassignment"
    expect not entries.json_at("entries.2").contains(`"by"`)
    expect lea.get("/projects/kite/proposals/1").json_at("unreviewed_files") == `["a"]`
    expect inbox_size(ann) == 0
    inbox = lea.get("/inbox")
    expect inbox.text_at("items.0.task") == "merge" and inbox.int_at("items.0.comment.entry") == 3
    expect post(lea, "merge", `{}`).status() == 201
  })
}

test "a reviewer whose files a table all moves still counts as having to review" with scenarios {
  with_server(() => {
    Team { lea, bob, zed, .. } = set_up_kite(["net/ ann", "ui/ bob", "doc/ cyd"])
    _ = scenes.propose(zed, "net/a ui/b doc/c")
    set_owners(lea, ["net/ cyd", "doc/ cyd", "ui/ cyd ann"])
    wait(5s)
    expect reviewers(zed) == "cyd: doc/c net/a, ann: ui/b" and inbox_size(bob) == 0
  })
}

test "whatever fails, a table that was saved reaches each proposal once" with scenarios {
  with_server(() => {
    Team { lea, ann, bob, zed, .. } = set_up_kite()
    for _ in 0..3 { _ = scenes.propose(zed, "net/a") }
    reply = simulate(() => {
      sent = send_table(lea, ["net/ bob"])
      wait(1s)
      sent
    })

    is_saved = lea.get("/projects/kite").text_at("owners.0.maintainers.0") == "bob"
    if reply.end is :status(200) { expect is_saved }
    wait(2m)
    expect (inbox_size(ann), inbox_size(bob)) == if is_saved { (0, 3) } else { (3, 0) }
    expect zed.get("/projects/kite/proposals/3").int_at("last_entry")
      == if is_saved { 2 } else { 1 }
  })
}

test "a merge that races with a new table comes before it, or waits for the new maintainer"
    with scenarios {
  with_server(() => {
    Team { lea, ann, bob, zed, .. } = set_up_kite()
    _ = scenes.propose(zed, "net/a")
    _ = post(ann, "approvals", `{"seen":1}`)
    statuses = simulate(only: [], () => tasks.map_index(2, i => if i == 0 {
      send_table(lea, ["net/ bob"]).status()
    } else {
      post(zed, "merge", `{}`).status()
    }))

    wait(5s)
    shown = zed.get("/projects/kite/proposals/1")
    outcome = "{statuses[1]} {shown.text_at("status")} {shown.text_at("reviewers.0.name")}"
    expect statuses[0] == 200
    expect outcome == if inbox_size(bob) == 0 { "201 merged ann" } else { "409 open bob" }
  })
}

test "a table that's replaced partway through its sweep leaves no proposal behind" with scenarios {
  with_server(() => {
    Team { lea, ann, bob, zed, .. } = set_up_kite()
    for _ in 0..40 { _ = scenes.propose(zed, "net/a") }
    set_owners(lea, ["net/ bob"])
    wait(50ms)
    set_owners(lea, ["net/ lea"])
    wait(5s)

    expect (inbox_size(ann), inbox_size(bob), inbox_size(lea)) == (0, 0, 40)

    // The first sweep had reached the first proposal, but not the last.
    expect zed.get("/projects/kite/proposals/1").int_at("last_entry") == 3
    expect zed.get("/projects/kite/proposals/40").int_at("last_entry") == 2
  })
}

type Hours = Int where -48 <= it <= 48
type Mishap = power_cut | closing | clock_moved(Hours) | table_saved_again

test "a sweep that's disturbed partway through still reaches every open proposal" (
  mishaps: [Mishap; 3],
) with scenarios {
  set_time_limit(5m)
  with_server(() => {
    Team { lea, ann, bob, zed, .. } = set_up_kite()
    for _ in 0..40 { _ = scenes.propose(zed, "net/a") }
    set_owners(lea, ["net/ bob"])
    wait(50ms)
    expect 0 < inbox_size(bob) < 40

    for mishap in mishaps {
      match mishap {
        :power_cut => {
          scenarios.power_loss()
          scenarios.start([])
        }
        :closing => _ = post(zed, "close", `{}`)
        :clock_moved(hours) => scenarios.move_clock(1h * hours)
        :table_saved_again => set_owners(lea, ["net/ bob"])
      }
    }

    wait(2m)
    expect (inbox_size(ann), inbox_size(bob)) == (0, if mishaps.has(:closing) { 39 } else { 40 })
  })
}

test "a removed maintainer's approval doesn't count, even before the sweep has come" {
  var state = State {}
  set_maintainers(edit state, ["ann"])
  key = propose_a_file(edit state, as_person("zed"))
  _ = make_move(edit state, as_person("ann"), key, :approve(1), "")

  set_maintainers(edit state, ["bob"])
  expect make_move(edit state, as_person("zed"), key, :merge, "") fails error.Error {
    status: 409,
    ..,
  }
}

test "a revision that comes before the sweep can't choose who gets the files that the table moves" {
  var state = State {}
  set_maintainers(edit state, ["ann"])
  key = propose_a_file(edit state, as_person("zed"))

  set_maintainers(edit state, ["bob", "cyd"])
  move = Move.revise(Revision { changed: Set.of<FilePath>(["a", "b"]), asked_for: "cyd" })
  proposal = make_move(edit state, as_person("zed"), key, move, "")
  expect proposal.review.files.map(file => file.reviewer) == ["bob", "cyd"]
  expect state.entries.all().values().map(entry => entry.asked_for) == [none, none, "cyd"]
}
