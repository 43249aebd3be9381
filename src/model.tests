// Plays random discussions on the real server and on a plain model of README.md's rules, and
// compares everyone's list after each step. Each folder has one maintainer, so that the model
// needn't choose reviewers.
import json
import sim
import server/scenarios { kill, Reply, start, TestClient, wait }
import ./scenes { owners_table, post, propose, sign_up, with_server }

// Zed is the author, and Lea is the lead.
type Who = ann | bo | cy | zed | lea

// Each has a folder to itself, of the same name.
type File = net | ui | docs | web

type Step =
  | comment
  | ask(Who)
  | object
  | answer(Int)
  | approve(Int)
  | edit_file(File)
  | remove_file(File)
  | merge
  | close

table Step.kind(self) -> Str {
  :comment                         => "comment"
  :ask(_)                          => "question"
  :object                          => "objection"
  :answer(_)                       => "answer"
  :approve(_)                      => "approval"
  :edit_file(_) or :remove_file(_) => "revision"
  :merge                           => "merge"
  :close                           => "close"
}

data Said { by: Who?, kind: Text }
data Owed { task: Text, entry: Int }
data Point { entry: Int, is_objection: Bool, by: Who, to: Who }

type Model {
  maintainer: List<Who> = [:ann, :bo, :ann, :cy],
  files: List<File> = [:net, :ui, :docs],
  approved: Set<Who> = Set(),
  changed_in: List<Int> = [1, 1, 1, 1, 1],
  points: List<Point> = [],
  called_by: List<Int> = [1, 1, 1, 1, 1],
  said: List<Said> = [Said { by: :zed, kind: "proposal" }],
  status: Text = "open",
  this_turn: List<Int> = [0, 0, 0, 0, 0],  // These two are in hours.
  total: List<Int> = [0, 0, 0, 0, 0],
}

fn Model.reviews(self, who: Who) -> Bool { @files.any(file => @maintainer[Int(file)] == who) }

fn Model.takes_part(self, who: Who) -> Bool { who == :zed or @reviews(who) }

fn Model.is_ready(self) -> Bool {
  @points.is_empty() and Who.all.all(who => not @reviews(who) or @approved.has(who))
}

// The oldest comes first.
fn Model.duties(self, who: Who) -> List<Owed> {
  if @status != "open" { return [] }

  var duties = List<Owed>()
  if who == :zed and @is_ready() {
    latest = @said.find_last_where(said => said.kind != "comment") else panic("it was proposed")
    duties.push(Owed { task: "merge", entry: latest + 1 })
  }

  if @reviews(who) and not @approved.has(who) and @points.all(point => point.by != who) {
    duties.push(Owed { task: "review", entry: @called_by[Int(who)] })
  }

  for point in @points {
    has_asked_back = @points.any(other => other.by == who and other.to == point.by)
    if point.to != who or (point.is_objection and has_asked_back) { continue }
    task = if point.is_objection { "address_objection" } else { "answer_question" }
    duties.push(Owed { task, entry: point.entry })
  }

  duties.sorted_by(duty => duty.entry)
}

fn Model.allows(self, who: Who, step: Step) -> Bool {
  if @status != "open" { return step is :comment }

  match step {
    :comment => true
    :ask(to) => who != to and @takes_part(who) and @takes_part(to)
    :object => @reviews(who)
    :answer(entry) =>
      @points.any(point => point.entry == entry and (point.by == who or point.to == who))
    :approve(seen) => @reviews(who) and @changed_in[Int(who)] <= seen <= @said.size
    :edit_file(_) => who == :zed
    :remove_file(file) => who == :zed and @files.has(file) and @files.size > 1
    :merge => @is_ready() and (@takes_part(who) or who == :lea)
    :close => @takes_part(who) or who == :lea
  }
}

fn Model.play(edit self, who: Who, step: Step) {
  @said.push(Said { by: who, kind: step.kind() })
  match step {
    :comment => {}
    :ask(to) => @points.push(Point { entry: @said.size, is_objection: false, by: who, to })
    :object => {
      @points.push(Point { entry: @said.size, is_objection: true, by: who, to: :zed })
      @approved.swap_remove(who)
    }
    :answer(entry) => {
      at = @points.find_where(point => point.entry == entry) else panic("it was allowed")
      raiser = @points.remove(at).by
      @called_by[Int(raiser)] = @said.size
    }
    :approve(_) => {
      @approved.add(who)
      @drop_objections(who)
    }
    :edit_file(file) | :remove_file(file) => {
      @files.retain(other => other != file)
      if step is :edit_file(_) { @files.push(file) }
      @drop_objections(@maintainer[Int(file)])
      @start_again(@maintainer[Int(file)])
    }
    :merge => @status = "merged"
    :close => @status = "closed"
  }
}

fn Model.set_maintainer(edit self, file: File, who: Who) {
  moves_a_file = @status == "open" and @files.has(file) and @maintainer[Int(file)] != who
  @maintainer[Int(file)] = who
  if not moves_a_file { return }
  @said.push(Said { by: none, kind: "reassignment" })
  @start_again(who)
}

fn Model.drop_objections(edit self, who: Who) {
  @points.retain(point => not (point.is_objection and point.by == who))
}

fn Model.start_again(edit self, who: Who) {
  @approved.swap_remove(who)
  @changed_in[Int(who)] = @said.size
  @called_by[Int(who)] = @said.size
  @points = @points.filter(point => @takes_part(point.by) and @takes_part(point.to))
}

fn Model.pass_an_hour(edit self) {
  for who in Who.all {
    has_turn = not @duties(who).is_empty()
    @this_turn[Int(who)] = if has_turn { @this_turn[Int(who)] + 1 } else { 0 }
    if has_turn { @total[Int(who)] += 1 }
  }
}

// Most steps are by someone who could make them, so that a discussion gets somewhere.
fn Model.any_step(self) -> (Who, Step) {
  (anyone, maintainer) = (sim.one_of(Who.all), sim.one_of(@maintainer))
  match Sim.below(12) {
    0 => (anyone, :comment)
    1 => (anyone, :ask(sim.one_of(Who.all)))
    2 => (:zed, :ask(maintainer))
    3 => (maintainer, :object)
    4 => (sim.one_of([anyone, :zed]), :edit_file(sim.one_of(File.all)))
    5 => (:zed, :remove_file(sim.one_of(File.all)))
    6 => (anyone, :approve(1 + Sim.below(@said.size + 1)))
    7 => (anyone, sim.one_of([Step.merge, :merge, :merge, :close]))
    8 | 9 if not @points.is_empty() => {
      point = sim.one_of(@points)
      (sim.one_of([point.to, point.by, anyone]), :answer(point.entry))
    }
    else => (maintainer, :approve(@said.size))
  }
}

fn send(client: TestClient, step: Step, text: Str) -> Reply {
  body = json.object().put("text", text)
  match step {
    :comment => post(client, "comments", body.finish())
    :ask(to) => post(client, "questions", body.put("to", to.name).finish())
    :object => post(client, "objections", body.finish())
    :answer(entry) => post(client, "answers", body.put("entry", entry).finish())
    :approve(seen) => post(client, "approvals", body.put("seen", seen).finish())
    :edit_file(file) => post(client, "revisions", body.put("changed", ["{file}/a"]).finish())
    :remove_file(file) => post(client, "revisions", body.put("removed", ["{file}/a"]).finish())
    :merge => post(client, "merge", body.finish())
    :close => post(client, "close", body.finish())
  }
}

fn Model.send_table(self, lead: TestClient) {
  rows = File.all.map(file => "{file}/ {@maintainer[Int(file)]}")
  expect lead.put("/projects/kite/owners", owners_table(rows.map<Str>(row => row))).status() == 200
}

fn Model.compare(self, who: Who, inbox: Reply) {
  duties = @duties(who)
  expect inbox.int_at("items.size") == min(duties.size, 1)
  Owed { task, entry } = duties.first() else return
  Said { by, kind } = @said[entry - 1]
  expect inbox.text_at("items.0.task") == task
  expect inbox.int_at("items.0.comment.entry") == entry
  expect inbox.text_at("items.0.comment.kind") == kind
  if by is some(writer) {
    expect inbox.text_at("items.0.comment.by") == writer.name
    expect inbox.text_at("items.0.comment.text")
      == if entry == 1 { "Please look." } else { "Entry {entry}" }
  }

  expect inbox.int_at("items.0.other_duties") == duties.size - 1
  expect inbox.int_at("items.0.last_entry") == @said.size
  expect (inbox.int_at("items.0.this_turn_seconds") + 1_800) / 3_600 == @this_turn[Int(who)]
  expect (inbox.int_at("items.0.total_seconds") + 1_800) / 3_600 == @total[Int(who)]
}

test "everyone's list agrees with a plain model" (_seed: u32) with scenarios {
  set_time_limit(5m)
  with_server(() => {
    clients = Who.all.map(who => sign_up(who.name))
    (lead, author) = (clients[Int(Who.lea)], clients[Int(Who.zed)])
    var model = Model {}
    _ = lead.post("/projects", `{"name":"kite"}`)
    model.send_table(lead)
    _ = propose(author, "net/a ui/a docs/a")

    for _ in 0..30 {
      match Sim.below(20) {
        0 => {
          kill()
          start([])
        }
        1 | 2 => {
          model.set_maintainer(sim.one_of(File.all), sim.one_of([Who.ann, :bo, :cy]))
          model.send_table(lead)
        }
        else => {
          (who, step) = model.any_step()
          status = send(clients[Int(who)], step, "Entry {model.said.size + 1}").status()
          expect if model.allows(who, step) { status == 201 } else { 400 <= status < 500 }
          if status == 201 { model.play(who, step) }
        }
      }

      wait(1h)
      model.pass_an_hour()
      for who in Who.all { model.compare(who, clients[Int(who)].get("/inbox")) }
    }
  })
}
