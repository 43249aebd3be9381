import json
import sim
import server/saved_state
import server/scenarios { Reply, TestClient, wait }
import ./changes
import ./ownership { FilePath, Ownership }
import ./scenes { count_accepted, Kite, owners_table, post, propose, set_up_kite, sign_up, with_server }
import ./state { Project, Sweep }

// Returns a megabyte of paths.
fn long_paths() -> List<Text> { List.filled_by(1_000, i => "{i}/".pad_end(1_000, 'a')) }

fn under_key(client: TestClient, key: Int) -> TestClient {
  client.with_header("idempotency-key", "key-{key}")
}

// One for each table that a request can make much larger.
type Grows = entries | proposals | projects

// Each of these stores a megabyte.
fn send_large(client: TestClient, table: Grows, count: Int, has_key: Bool = false) -> Reply {
  sender = if has_key { under_key(client, count) } else { client }
  match table {
    :entries => post(sender, "revisions", json.object().put("changed", long_paths()).finish())
    :proposals => propose(sender, long_paths().join(" "))
    :projects => {
      _ = client.post("/projects", json.object().put("name", "p{count}").finish())
      rows = long_paths().map(path => "{path}/ ann")
      sender.put("/projects/p{count}/owners", owners_table(rows.map<Str>(row => row)))
    }
  }
}

test "one person can't store more than 50 MB in a day, by any mix of requests" with scenarios {
  set_time_limit(5m)
  mix = each<List<Grows>>([:entries], [:proposals], [:projects], [:entries, :proposals, :projects])
  with_server(() => {
    Kite { bo, zed, .. } = set_up_kite()
    _ = propose(zed, long_paths().join(" "))
    expect 35 <= count_accepted(50, count => send_large(zed, mix[count % mix.size], count)) < 50
    expect send_large(bo, :proposals, 0).status() == 201

    wait(23h)
    expect send_large(zed, :proposals, 0).status() == 409
    wait(1h)
    expect send_large(zed, :proposals, 0).status() == 201
  })
}

test "replies that are kept for keys use up the quota, and a repeat is still answered"
    with scenarios {
  set_time_limit(5m)
  with_server(() => {
    eve = sign_up("eve")
    _ = eve.post("/projects", `{"name":"e"}`)
    rows = List.filled_by(950, i => "{"{i}".pad_end(999, 'a')}/ eve")
    table = owners_table(rows.map<Str>(row => row))
    first = under_key(eve, 0).put("/projects/e/owners", table)
    expect first.status() == 200
    for _ in 0..10 {
      expect under_key(eve, 0).put("/projects/e/owners", table).body == first.body
    }

    expect 45
      <= count_accepted(60, i => under_key(eve, 1 + i).put("/projects/e/owners", table))
      < 50
    expect under_key(eve, 0).put("/projects/e/owners", table).body == first.body
    scenes.set_away(eve, true)
    scenes.set_away(under_key(eve, 99), false)
  })
}

test "all that the store keeps for a person's keyed requests is within their quota" with scenarios {
  set_time_limit(5m)
  table = each(Grows.all)
  with_server(() => {
    zed = set_up_kite().zed
    _ = propose(zed, long_paths().join(" "))
    _ = count_accepted(50, count => send_large(zed, table, count, has_key: true))

    // This has the library's tables too.
    expect 35_000_000 < scenarios.stored_rows().sum(row => row.value.size) < 60_000_000
  })
}

test "a day has room for 2,000 entries, of the longest text or of 1,000 ordinary paths"
    with scenarios {
  set_time_limit(5m)
  with_server(() => {
    zed = set_up_kite().zed
    paths = List.filled_by(1_000, i => "net/{i}/".pad_end(60, 'a'))
    revision = json.object().put("changed", paths).finish()
    for _ in 0..50 {
      expect propose(zed, paths.join(" ")).status() == 201
      expect post(zed, "revisions", revision).status() == 201
    }

    comment = json.object().put("text", "a".repeat(16_000)).finish()
    expect count_accepted(2_000, _ => post(zed, "comments", comment)) == 1_900
  })
}

test "a lead can't add entries without end by changing the table" with scenarios {
  set_time_limit(5m)
  with_server(() => {
    Kite { lea, zed, .. } = set_up_kite()
    _ = propose(lea, long_paths().join(" "))
    for _ in 0..300 { _ = propose(zed, "net/a") }

    // About 1 MB is left at most.
    _ = count_accepted(50, count => send_large(lea, :entries, count))

    tables = count_accepted(40, count => {
      reply = lea.put("/projects/kite/owners", owners_table([["/ bo", "/ ann"][count % 2]]))
      wait(1m)
      reply
    })

    // Each table that was accepted has still reached the last proposal.
    expect 1 <= tables < 40
    expect zed.get("/projects/kite/proposals/301").int_at("last_entry") == 1 + tables
    expect scenes.log_in("lea").post("/logout", "").status() == 204
    for is_away in [true, false] { scenes.set_away(lea, is_away) }
  })
}

fn State.change(edit self, by: Str, make_edit: fn(edit State, edit Tx)) {
  var tx = saved_state.fake_tx(by, Moment.epoch())
  before = copy self
  make_edit(edit self, edit tx)
  charge(before, edit self, tx)
}

type Maintainer = ann | bo | lea | zed
type Action = propose(by: Maintainer) | comment(by: Maintainer) | give_to(Maintainer) | sweep

test "whatever is stored, by a request or a job, counts against somebody" (actions: List<Action>) {
  var state = State {}
  for action in [Action.give_to(:ann), :propose(:zed)] + actions {
    match action {
      :propose(by) => state.change(by.name, (it, tx) => {
        _ = changes.propose(edit it, tx, "kite", "Retry", "", Set.of<FilePath>(["a"]))
      })
      :comment(by) => state.change(by.name, (it, tx) => {
        _ = changes.make_move(edit it, tx, ("kite", 1), :comment, "Hello")
      })
      :give_to(who) => state.change("lea", (it, tx) => {
        ownership = Ownership { lead: "lea", folders: Map.of_pairs([("/", [who.name])]) }
        it.projects.put("kite", Project { ownership })
        it.sweeps.put("kite", Sweep { due: tx.now })
      })
      :sweep => if state.sweeps.has("kite") {
        state.change("", (it, tx) => changes.sweep(edit it, edit tx, "kite"))
      }
    }
  }

  stored = state.projects.all().values().sum(row => size_of(row))
    + state.proposals.all().values().sum(row => size_of(row))
    + state.entries.all().values().sum(row => size_of(row))
  expect stored <= Maintainer.all.sum(who => state.usage.get(who.name)?.bytes else 0)
}
