// The quotas on projects and bytes. See also src/entry_quota.tests and src/tables.tests.
import error
import json
import server/scenarios { Reply, TestClient, wait }
import ./changes
import ./fakes { accepts, as_person, propose_a_file, set_maintainers }
import ./ownership { FilePath, Ownership }
import ./proposal { Move }
import ./review { Revision }
import ./scenes {
  count_accepted, create_project, log_in, post, propose, send_table, set_away, set_up_kite, sign_up,
  Team, under_key, with_server,
}
import ./state { Absence, Project }
import ./table_cost

// Returns a megabyte of paths.
fn long_paths() -> List<Text> { List.filled_by(1_000, i => "{i}/".pad_end(1_000, 'a')) }

// One for each table that a request can make much larger.
type Grows = entries | proposals | projects

// Each of these stores a megabyte.
fn send_large(client: TestClient, table: Grows, count: Int, has_key: Bool = false) -> Reply {
  sender = if has_key { under_key(client, count) } else { client }
  match table {
    :entries => post(sender, "revisions", json.object().put("changed", long_paths()).finish())
    :proposals => propose(sender, long_paths().join(" "))
    :projects => {
      _ = create_project(client, "p{count}")
      send_table(sender, long_paths().map(path => "{path}/ ann"), "p{count}")
    }
  }
}

test "one person can't store more than 50 MB in a day, by any mix of requests" with scenarios {
  set_time_limit(5m)
  mix = each<List<Grows>>([:entries], [:proposals], [:projects], [:entries, :proposals, :projects])
  with_server(() => {
    Team { bob, zed, .. } = set_up_kite()
    _ = propose(zed, long_paths().join(" "))
    least = if mix == [:proposals] { 28 } else { 35 }  // Their files count for more.
    expect least <= count_accepted(50, count => send_large(zed, mix[count % mix.size], count)) < 50
    expect send_large(bob, :proposals, 0).status() == 201

    wait(23h)
    expect send_large(zed, :proposals, 0).status() == 409
    wait(1h)
    expect send_large(zed, :proposals, 0).status() == 201
  })
}

test "replies that are kept for keys use up the quota, and a repeat is still answered"
    with scenarios {
  set_time_limit(5m)
  with_server(() => {
    eve = sign_up("eve")
    _ = create_project(eve, "e")
    rows = List.filled_by(950, i => "{"{i}".pad_end(999, 'a')}/ eve")
    first = send_table(under_key(eve, 0), rows, "e")
    expect first.status() == 200
    for _ in 0..10 {
      expect send_table(under_key(eve, 0), rows, "e").body == first.body
    }

    expect 45 <= count_accepted(60, i => send_table(under_key(eve, 1 + i), rows, "e")) < 50
    expect send_table(under_key(eve, 0), rows, "e").body == first.body
    set_away(eve, true)
    set_away(under_key(eve, 99), false)
    expect log_in("eve").post("/logout", "").status() == 204
  })
}

test "all that the store keeps for a person's keyed requests is within their quota" with scenarios {
  set_time_limit(5m)
  table = each(Grows.all)
  with_server(() => {
    zed = set_up_kite().zed
    _ = propose(zed, long_paths().join(" "))
    _ = count_accepted(50, count => send_large(zed, table, count, has_key: true))

    // This has the library's tables too.
    expect 35_000_000 < scenarios.stored_rows().sum(row => row.value.size) < 60_000_000
  })
}

test "a person leads at most 100 projects" {
  var state = State {}
  project = Project { ownership: Ownership { lead: "lea" } }
  for count in 1..=101 {
    expect accepts(edit state, "lea", (it, _) => it.projects.put("p{count}", project))
      == (count <= 100)
  }
}

test "the bytes of a close count, whoever's proposal it is" {
  var state = State {}
  set_maintainers(edit state, ["ann"])
  key = propose_a_file(edit state, as_person("zed"))
  closer = each("ann", "zed")
  state.usage.put(closer, Usage { since: Moment.epoch(), bytes: 49_990_000 })
  for (size, has_room) in [(16_000, false), (1_000, true)] {
    text = "a".repeat(size)
    expect accepts(edit state, closer, (it, tx) => {
      _ = changes.make_move(edit it, tx, key, :close, text)
    }) == has_room
  }
}

// A drawn move may be one that its sender can't make, but none comes near a quota.
fn State.attempt(edit self, by: Str, make_edit: fn(edit State, edit Tx) fails error.Error) {
  is_accepted = accepts(edit self, by, make_edit) catch _ { return }
  expect is_accepted
}

type Who = ann | bob | cyd | lea | zed

// This is as long as a real account's.
fn Who.id(self) -> Person { @name.pad_end(33, '0') }

// Each is a folder of several files.
type Area = doc | net | ui | web

fn files_in(areas: [Area]) -> Set<FilePath> {
  Set.of(areas.flat_map(area => List.filled_by<FilePath>(1 + 9 * Int(area), i => "{area}/{i}")))
}

// Lea leads the project, and each move is on its first proposal.
type Action =
  | propose(by: Who, areas: List<Area>)
  | comment(by: Who)
  | object(by: Who)
  | revise(added: List<Area>)
  | hand_over(from: Who, to: Who)
  | set_table(rows: List<(Area, Who)>)
  | go_away(Who)
  | sweep

fn State.play(edit self, action: Action) {
  match action {
    :propose(by, areas) => @attempt(by.id(), (it, tx) => {
      _ = changes.propose(edit it, tx, "kite", "Retry", "", files_in(areas + [Area.doc]))
    })
    :comment(by) => @move(by, :comment)
    :object(by) => @move(by, :object)
    :revise(added) => @move(:zed, :revise(Revision { changed: files_in(added) }))
    :hand_over(from, to) => @move(from, :hand_over(from.id(), to.id()))
    :set_table(rows) => @set_table(rows, @measure(rows))
    :go_away(who) => @away.put(who.id(), Absence {})
    :sweep => if @sweeps.has("kite") {
      @attempt("", (it, tx) => changes.sweep(edit it, edit tx, "kite"))
    }
  }
}

fn State.measure(self, rows: [(Area, Who)]) -> table_cost.Costs {
  table_cost.measure(self, "kite", kite(rows).ownership)
}

fn State.set_table(edit self, rows: [(Area, Who)], measured: table_cost.Costs) {
  @attempt(Who.lea.id(), (it, tx) => changes.set_table(edit it, tx, "kite", kite(rows), measured))
}

fn State.move(edit self, by: Who, move: Move) {
  @attempt(by.id(), (it, tx) => {
    _ = changes.make_move(edit it, tx, ("kite", 1), move, "Hello")
  })
}

fn kite(rows: [(Area, Who)]) -> Project {
  var ownership = Ownership { lead: Who.lea.id() }
  for (area, who) in rows {
    _ = ownership.folders.get_or_insert("{area}/", []).push_unique(who.id())
  }

  Project { ownership }
}

fn state_after(actions: List<Action>) -> State {
  var state = State {}
  for action in [Action.set_table([(:doc, :ann)]), :propose(:zed, [:net, :ui])] + actions {
    state.play(action)
  }

  state
}

fn State.finish_sweep(edit self) {
  while @sweeps.has("kite") { @play(:sweep) }
}

fn State.bytes_stored(self) -> Int {
  @projects.all().values().sum(row => size_of(row))
    + @proposals.all().values().sum(row => size_of(row))
    + @entries.all().values().sum(row => size_of(row))
}

fn State.bytes_counted(self) -> Int {
  @usage.all().values().sum(usage => usage.bytes + usage.table_bytes)
}

test "whatever is stored, by a request or a job, counts against somebody" (actions: List<Action>) {
  state = state_after(actions)
  expect state.bytes_stored() <= state.bytes_counted()
}

// This is what can get a person's proposal or move refused.
fn State.request_bytes(self) -> List<Int> { Who.all.map(who => @usage.get(who.id())?.bytes else 0) }

test "a table leaves everyone as much room for requests as if there were no proposals" (
  earlier: List<Action>,
  rows: List<(Area, Who)>,
) {
  var state = state_after(earlier)
  var bare = State { projects: copy state.projects, usage: copy state.usage }
  state.play(:set_table(rows))
  bare.play(:set_table(rows))
  state.finish_sweep()
  expect state.request_bytes() == bare.request_bytes()
}

test "a move that gets to a proposal before a new table does isn't refused for what the table adds" {
  var state = state_after([:set_table([(:doc, :ann), (:net, :bob), (:ui, :cyd)])])
  state.usage.put(Who.ann.id(), Usage { since: Moment.epoch(), bytes: max_daily_bytes - 400 })
  expect accepts(edit state, Who.ann.id(), (it, tx) => {
    _ = changes.make_move(edit it, tx, ("kite", 1), :approve(1), "")
  })
}

test "a move costs the same whether or not a new table has reached its proposal" (
  earlier: List<Action>,
  rows: List<(Area, Who)>,
  move: Action,
) {
  if move is :propose(_, _) { return }  // It gets other reviewers once others are busy.
  var ahead = state_after(earlier + [Action.set_table(rows)])
  var behind = copy ahead
  behind.play(:sweep)

  ahead.play(move)
  behind.play(move)
  expect ahead.request_bytes() == behind.request_bytes()
}

// Nothing can refuse a job, so it's too late to count what one stores as it runs.
test "all that a request leads to is counted while the request can still be refused" (
  earlier: List<Action>,
  request: Action,
  away_meanwhile: List<Who>,
) {
  var state = state_after(earlier)
  if request is not :set_table(_) { state.finish_sweep() }  // A new table takes its place.
  (stored, counted) = (state.bytes_stored(), state.bytes_counted())

  state.play(request)
  cost = state.bytes_counted() - counted
  for who in away_meanwhile { state.play(:go_away(who)) }
  state.finish_sweep()
  expect state.bytes_stored() - stored <= cost
}

test "a table counts for all that it adds, whatever has happened since it was measured" (
  earlier: List<Action>,
  meanwhile: List<Action>,
  rows: List<(Area, Who)>,
) {
  measured = state_after(earlier).measure(rows)
  var state = state_after(earlier + meanwhile)
  (stored, counted) = (state.bytes_stored(), state.bytes_counted())

  state.set_table(rows, measured)
  cost = state.bytes_counted() - counted
  state.finish_sweep()
  expect state.bytes_stored() - stored <= cost
}
