// Plays random discussions on the real server and on a plain model of README.md's rules, and
// compares everyone's list after each step. The rules leave some choice of reviewers, so the model
// checks the server's choice and then follows it.
import json { Json }
import sim
import server/scenarios { kill, Reply, start, TestClient, wait }
import ./scenes { owners_table, post, propose, sign_up, with_server }

type Who = ann | bo | cy | zed | lea

// Each file's folders are written out, with the nearest first.
table File | path: Str     | folders: Str {
  top      | "network"     | "/"
  dns      | "net/dns"     | "net/ /"
  key      | "net/tls/key" | "net/tls/ net/ /"
  menu     | "ui/menu"     | "ui/ /"
  icon     | "ui/net/icon" | "ui/ /"
}

data Project { lead: Who, maintainers: Map<Text, List<Who>> = Map() }

fn Project.candidates(self, file: File, author: Who) -> List<Who> {
  groups =
    file.folders.words().filter_map<List<Who>>(folder => @maintainers.get(folder)) + [[@lead]]
  others = groups.map(group => group.filter(who => who != author))
  others.first_where(group => not group.is_empty()) else []
}

type Step =
  | comment
  | ask(Who)
  | object
  | answer(Int)
  | approve(Int)
  | revise(changed: List<File>, removed: List<File>)
  | merge
  | close

table Step.kind(self) -> Str {
  :comment      => "comment"
  :ask(_)       => "question"
  :object       => "objection"
  :answer(_)    => "answer"
  :approve(_)   => "approval"
  :revise(_, _) => "revision"
  :merge        => "merge"
  :close        => "close"
}

data Said { by: Who?, kind: Text }
data Owed { task: Text, entry: Int }
data Point { entry: Int, is_objection: Bool, by: Who, to: Who }

type Model {
  author: Who,
  files: Map<File, Who?> = Map(),
  approved: Set<Who> = Set(),
  changed_in: List<Int> = [1, 1, 1, 1, 1],
  points: List<Point> = [],
  called_by: List<Int> = [1, 1, 1, 1, 1],
  said: List<Said>,
  status: Text = "open",
  this_turn: List<Int> = [0, 0, 0, 0, 0],  // These two are in hours.
  total: List<Int> = [0, 0, 0, 0, 0],
}

fn Model.reviews(self, who: Who) -> Bool { @files.any((_, reviewer) => reviewer == who) }

fn Model.takes_part(self, who: Who) -> Bool { who == @author or @reviews(who) }

fn Model.is_ready(self) -> Bool {
  @points.is_empty() and Who.all.all(who => not @reviews(who) or @approved.has(who))
}

// The oldest comes first.
fn Model.duties(self, who: Who) -> List<Owed> {
  if @status != "open" { return [] }

  var duties = List<Owed>()
  if who == @author and @is_ready() {
    latest = @said.find_last_where(said => said.kind != "comment") else panic("it was proposed")
    duties.push(Owed { task: "merge", entry: latest + 1 })
  }

  if @reviews(who) and not @approved.has(who) and @points.all(point => point.by != who) {
    duties.push(Owed { task: "review", entry: @called_by[Int(who)] })
  }

  for point in @points {
    has_asked_back = @points.any(other => other.by == who and other.to == point.by)
    if point.to != who or (point.is_objection and has_asked_back) { continue }
    task = if point.is_objection { "address_objection" } else { "answer_question" }
    duties.push(Owed { task, entry: point.entry })
  }

  duties.sorted_by(duty => duty.entry)
}

fn Model.allows(self, who: Who, step: Step, lead: Who) -> Bool {
  if @status != "open" { return step is :comment }

  match step {
    :comment => true
    :ask(to) => who != to and @takes_part(who) and @takes_part(to)
    :object => @reviews(who)
    :answer(entry) =>
      @points.any(point => point.entry == entry and (point.by == who or point.to == who))
    :approve(seen) => @reviews(who) and @changed_in[Int(who)] <= seen <= @said.size
    :revise(changed, removed) => who == @author
      and removed.all(file => @files.has(file) and not changed.has(file))
      and (changed.size > 0 or 0 < removed.size < @files.size)
    :merge => @is_ready() and (@takes_part(who) or who == lead)
    :close => @takes_part(who) or who == lead
  }
}

fn Model.play(edit self, who: Who, step: Step, choice: Choice) {
  @said.push(Said { by: who, kind: step.kind() })
  match step {
    :comment => {}
    :ask(to) => @points.push(Point { entry: @said.size, is_objection: false, by: who, to })
    :object => {
      @points.push(Point { entry: @said.size, is_objection: true, by: who, to: @author })
      @approved.swap_remove(who)
    }
    :answer(entry) => {
      at = @points.find_where(point => point.entry == entry) else panic("it was allowed")
      raiser = @points.remove(at).by
      @called_by[Int(raiser)] = @said.size
    }
    :approve(_) => {
      @approved.add(who)
      @drop_objections(who)
    }
    :revise(changed, removed) => {
      @place(changed.filter(file => not @files.has(file)), choice)
      affected = (changed + removed).filter_map(file => @files[file])
      @files.retain((file, _) => not removed.has(file))
      for reviewer in affected { @drop_objections(reviewer) }
      @start_again(affected)
    }
    :merge => @status = "merged"
    :close => @status = "closed"
  }
}

// Whom the server chose for each file, and what it had to go by.
data Choice { reviewers: Map<Text, Who>, project: Project }

fn Model.new(author: Who, files: [File], choice: Choice) -> Model {
  var model = Model { author, said: [Said { by: author, kind: "proposal" }] }
  model.place(files, choice)
  model
}

// Gives these files to those whom the server chose, if the rules allow that.
fn Model.place(edit self, files: [File], choice: Choice) {
  present = Who.all.filter(who => @reviews(who))
  needs = files.map(file => choice.project.candidates(file, @author))
  for at, file in files {
    seated = needs[at].filter(who => present.has(who))
    preferences = [seated.filter(who => not @approved.has(who)), seated, needs[at]]
    chosen: Who? = choice.reviewers.get(file.path)
    expect match preferences.first_where(people => not people.is_empty()) {
      some(best) => best.any(who => chosen == who)
      none => chosen is none
    }

    @files[file] = chosen
  }

  // Each newcomer has a file that no other reviewer could have taken.
  team = Who.all.filter(who => present.has(who) or @reviews(who))
  for newcomer in team.filter(who => not present.has(who)) {
    expect needs.any(people => people.filter(who => team.has(who)) == [newcomer])
  }
}

fn Model.follow_table(edit self, choice: Choice) {
  misplaced = @files.keys().filter(file => {
    candidates = choice.project.candidates(file, @author)
    if @files[file] is some(who) { not candidates.has(who) } else { candidates.size > 0 }
  })

  if @status != "open" or misplaced.is_empty() { return }
  @said.push(Said { by: none, kind: "reassignment" })
  @place(misplaced, choice)
  @start_again(misplaced.filter_map(file => @files[file]))
}

fn Model.drop_objections(edit self, who: Who) {
  @points.retain(point => not (point.is_objection and point.by == who))
}

fn Model.start_again(edit self, people: [Who]) {
  for who in people {
    @approved.swap_remove(who)
    @changed_in[Int(who)] = @said.size
    @called_by[Int(who)] = @said.size
  }

  @points = @points.filter(point => @takes_part(point.by) and @takes_part(point.to))
}

fn Model.pass_an_hour(edit self) {
  for who in Who.all {
    has_turn = not @duties(who).is_empty()
    @this_turn[Int(who)] = if has_turn { @this_turn[Int(who)] + 1 } else { 0 }
    if has_turn { @total[Int(who)] += 1 }
  }
}

// Draws `count` times, and leaves out repeats.
fn some_of<T: Plain + Equal>(items: [T], count: Int) -> List<T> {
  var drawn = List<T>()
  for _ in 0..count { _ = drawn.push_unique(sim.one_of(items)) }
  drawn
}

// Most steps are by someone who could make them, so that a discussion gets somewhere.
fn Model.any_step(self) -> (Who, Step) {
  anyone = sim.one_of(Who.all)
  reviewer = sim.one_of(@files.values()) else anyone
  author = sim.one_of([@author, @author, anyone])
  match Sim.below(14) {
    0 => (anyone, :comment)
    1 => (sim.one_of([reviewer, anyone]), :ask(sim.one_of([@author, sim.one_of(Who.all)])))
    2 => (author, :ask(reviewer))
    3 => (sim.one_of([reviewer, reviewer, anyone]), :object)
    4 => (author, :revise(some_of(File.all, 1 + Sim.below(2)), []))
    5 => (author, :revise(some_of(File.all, Sim.below(2)), some_of(File.all, Sim.below(3))))
    6 => (anyone, :approve(1 + Sim.below(@said.size + 1)))
    7 => (anyone, sim.one_of([Step.merge, :close]))
    8 | 9 if not @points.is_empty() => {
      point = sim.one_of(@points)
      (sim.one_of([point.to, point.by, anyone]), :answer(point.entry))
    }
    10 | 11 if @is_ready() => (author, :merge)
    else => (reviewer, :approve(@said.size))
  }
}

fn paths(files: [File]) -> List<Text> { files.map<Text>(file => file.path) }

fn send(client: TestClient, step: Step, text: Str) -> Reply {
  body = json.object().put("text", text)
  match step {
    :comment => post(client, "comments", body.finish())
    :ask(to) => post(client, "questions", body.put("to", to.name).finish())
    :object => post(client, "objections", body.finish())
    :answer(entry) => post(client, "answers", body.put("entry", entry).finish())
    :approve(seen) => post(client, "approvals", body.put("seen", seen).finish())
    :revise(changed, removed) => post(
      client,
      "revisions",
      body.put("changed", paths(changed)).put("removed", paths(removed)).finish(),
    )
    :merge => post(client, "merge", body.finish())
    :close => post(client, "close", body.finish())
  }
}

// Gives some folders new maintainers, or none, and lets the open proposals catch up.
fn Project.change_table(edit self, lead: TestClient, draws: Int) {
  for _ in 0..draws {
    folder = sim.one_of<Text>(["/", "net/", "net/tls/", "ui/"])
    @maintainers[folder] = some_of(Who.all, Sim.below(4))
  }

  @maintainers.retain((_, people) => people.size > 0)
  rows = @maintainers.map((folder, people) => "{folder} {people.map(who => who.name).join(" ")}")
  expect lead.put("/projects/kite/owners", owners_table(rows.map<Str>(row => row))).status() == 200
  wait(5s)
}

data ShownReviewer { name: Who, approved: Bool, files: List<Text> }
data ShownTime { name: Who, total_seconds: Int }

data ShownProposal is Json {
  status: Text,
  reviewers: List<ShownReviewer>,
  unreviewed_files: List<Text>,
  times: List<ShownTime>,
}

fn ShownProposal.reviewer_by_path(self) -> Map<Text, Who> {
  Map.of_pairs(
    @reviewers.flat_map(reviewer => reviewer.files.map<(Text, Who)>(path => (path, reviewer.name)))
  )
}

fn show(client: TestClient) -> ShownProposal {
  json.decode<ShownProposal>(client.get("/projects/kite/proposals/1").body)
}

fn choice(client: TestClient, project: Project) -> Choice {
  Choice { reviewers: show(client).reviewer_by_path(), project }
}

fn hours(seconds: Int) -> Int { (seconds + 1_800) / 3_600 }

fn Model.compare_proposal(self, shown: ShownProposal) {
  reviewers = shown.reviewer_by_path()
  expect shown.status == @status
  expect reviewers.size + shown.unreviewed_files.size == @files.size
  for file, reviewer in @files {
    expect reviewers.get(file.path) == reviewer
    expect shown.unreviewed_files.has(file.path) == (reviewer is none)
  }

  for reviewer in shown.reviewers { expect reviewer.approved == @approved.has(reviewer.name) }
  for who in Who.all {
    seconds = shown.times.filter(time => time.name == who).sum(time => time.total_seconds)
    expect hours(seconds) == @total[Int(who)]
  }
}

fn Model.compare(self, who: Who, inbox: Reply) {
  duties = @duties(who)
  expect inbox.int_at("items.size") == min(duties.size, 1)
  Owed { task, entry } = duties.first() else return
  Said { by, kind } = @said[entry - 1]
  expect inbox.text_at("items.0.task") == task
  expect inbox.int_at("items.0.comment.entry") == entry
  expect inbox.text_at("items.0.comment.kind") == kind
  if by is some(writer) {
    expect inbox.text_at("items.0.comment.by") == writer.name
    expect inbox.text_at("items.0.comment.text")
      == if entry == 1 { "Please look." } else { "Entry {entry}" }
  }

  expect inbox.int_at("items.0.other_duties") == duties.size - 1
  expect inbox.int_at("items.0.last_entry") == @said.size
  expect hours(inbox.int_at("items.0.this_turn_seconds")) == @this_turn[Int(who)]
  expect hours(inbox.int_at("items.0.total_seconds")) == @total[Int(who)]
}

test "everyone's list agrees with a plain model" (_seed: u32) with scenarios {
  set_time_limit(5m)
  with_server(() => {
    clients = Who.all.map(who => sign_up(who.name))
    lead = clients[Int(Who.lea)]
    var project = Project { lead: :lea }
    _ = lead.post("/projects", `{"name":"kite"}`)
    project.change_table(lead, 6)
    (author, files) = (sim.one_of(Who.all), some_of(File.all, 1 + Sim.below(5)))
    _ = propose(clients[Int(author)], paths(files).join(" "))
    var model = Model(author, files, choice(lead, project))

    for _ in 0..30 {
      match Sim.below(20) {
        0 => {
          kill()
          start([])
        }
        1 | 2 => {
          project.change_table(lead, 2)
          model.follow_table(choice(lead, project))
        }
        else => {
          (who, step) = model.any_step()
          status = send(clients[Int(who)], step, "Entry {model.said.size + 1}").status()
          expect if model.allows(who, step, project.lead) {
            status == 201
          } else {
            400 <= status < 500
          }

          if status == 201 { model.play(who, step, choice(lead, project)) }
        }
      }

      wait(1h)
      model.pass_an_hour()
      model.compare_proposal(show(lead))
      for who in Who.all { model.compare(who, clients[Int(who)].get("/inbox")) }
    }
  })
}
