// Plays random discussions on the real server and on a plain model of README.md's rules, and
// compares everyone's list after each step. The rules leave some choice of reviewers, so the model
// checks the server's choice and then follows it.
import json { Json }
import sim
import server/scenarios { kill, Reply, start, TestClient, wait }
import ./scenes {
  create_project, finish_naming, propose, set_away, set_owners, sign_up, with_server,
}

type Who = ann | bo | cy | zed | lea

// Each file's folders are written out, with the nearest first.
table File | path: Str     | folders: Str {
  top      | "network"     | "/"
  dns      | "net/dns"     | "net/ /"
  key      | "net/tls/key" | "net/tls/ net/ /"
  menu     | "ui/menu"     | "ui/ /"
  icon     | "ui/net/icon" | "ui/ /"
}

data Project { name: Text, lead: Who, maintainers: Map<Text, List<Who>> = Map() }

fn Project.candidates(self, file: File, author: Who) -> List<Who> {
  groups =
    file.folders.words().filter_map<List<Who>>(folder => @maintainers.get(folder)) + [[@lead]]
  others = groups.map(group => group.filter(who => who != author))
  others.first_where(group => not group.is_empty()) else []
}

type Step =
  | comment
  | ask(Who)
  | object
  | answer(Int)
  | approve(Int)
  | revise(changed: List<File>, removed: List<File>, asked_for: Who?)
  | merge
  | close
  | hand_over(from: Who, to: Who)

table Step.kind(self) -> Str {
  :comment         => "comment"
  :ask(_)          => "question"
  :object          => "objection"
  :answer(_)       => "answer"
  :approve(_)      => "approval"
  :revise(_, _, _) => "revision"
  :merge           => "merge"
  :close           => "close"
  :hand_over(_, _) => "handover"
}

data Said { by: Who?, kind: Text }
data Owed { task: Text, entry: Int }
data Point { entry: Int, is_objection: Bool, by: Who, to: Who }

// One proposal.
type Model {
  project: Text,
  number: Int,
  author: Who,
  files: Map<File, Who?> = Map(),
  approved: Set<Who> = Set(),
  changed_in: List<Int> = [1, 1, 1, 1, 1],
  points: List<Point> = [],
  objections: List<Who> = [],     // Who made each one, settled or not, or counts as having.
  handed_over: Set<Who> = Set(),  // Who dropped out that way, and has had no file since.
  called_by: List<Int> = [1, 1, 1, 1, 1],
  said: List<Said>,
  status: Text = "open",
  this_turn: List<Int> = [0, 0, 0, 0, 0],  // These two are in hours.
  total: List<Int> = [0, 0, 0, 0, 0],
}

fn Model.reviews(self, who: Who) -> Bool { @files.any((_, reviewer) => reviewer == who) }

fn Model.takes_part(self, who: Who) -> Bool { who == @author or @reviews(who) }

fn Model.is_ready(self) -> Bool {
  @points.is_empty() and Who.all.all(who => not @reviews(who) or @approved.has(who))
}

// The oldest comes first.
fn Model.duties(self, who: Who) -> List<Owed> {
  if @status != "open" { return [] }

  var duties = List<Owed>()
  if who == @author and @is_ready() {
    latest = @said.find_last_where(said => said.kind != "comment") else panic("it was proposed")
    duties.push(Owed { task: "merge", entry: latest + 1 })
  }

  if @reviews(who) and not @approved.has(who) and @points.all(point => point.by != who) {
    duties.push(Owed { task: "review", entry: @called_by[Int(who)] })
  }

  for point in @points {
    has_asked_back = @points.any(other => other.by == who and other.to == point.by)
    if point.to != who or (point.is_objection and has_asked_back) { continue }
    task = if point.is_objection { "address_objection" } else { "answer_question" }
    duties.push(Owed { task, entry: point.entry })
  }

  duties.sorted_by(duty => duty.entry)
}

fn Model.allows(self, who: Who, step: Step, project: Project, away: Set<Who>) -> Bool {
  if @status != "open" { return step is :comment }

  lead = project.lead
  match step {
    :comment => true
    :ask(to) => who != to and @takes_part(who) and @takes_part(to)
    :object => @reviews(who)
    :answer(entry) =>
      @points.any(point => point.entry == entry and (point.by == who or point.to == who))
    :approve(seen) => @reviews(who) and @changed_in[Int(who)] <= seen <= @said.size
    :revise(changed, removed, _) => who == @author
      and removed.all(file => @files.has(file) and not changed.has(file))
      and (changed.size > 0 or 0 < removed.size < @files.size)
    :merge => @is_ready() and (@takes_part(who) or who == lead)
    :close => @takes_part(who) or who == lead
    :hand_over(from, to) => (who == from or who == lead or (who == to and away.has(from)))
      and from != to
      and not @files_to_hand_over(from, to, project).is_empty()
      and not away.has(to)
  }
}

fn Model.files_to_hand_over(self, from: Who, to: Who, project: Project) -> List<File> {
  @files.keys().filter(file => @files[file] == from and project.candidates(file, @author).has(to))
}

fn Model.play(edit self, who: Who, step: Step, choice: Choice) {
  @said.push(Said { by: who, kind: step.kind() })
  match step {
    :comment => {}
    :ask(to) => @points.push(Point { entry: @said.size, is_objection: false, by: who, to })
    :object => {
      @points.push(Point { entry: @said.size, is_objection: true, by: who, to: @author })
      @objections.push(who)
      @approved.swap_remove(who)
    }
    :answer(entry) => {
      at = @points.find_where(point => point.entry == entry) else panic("it was allowed")
      raiser = @points.remove(at).by
      @called_by[Int(raiser)] = @said.size
    }
    :approve(_) => {
      @approved.add(who)
      @drop_objections(who)
    }
    :revise(changed, removed, asked_for) => {
      touched =
        (changed + removed).filter(file => @files.has(file)).filter_map(file => @files[file])
      @add(changed.filter(file => not @files.has(file)), asked_for, choice, removed, touched)

      affected = (changed + removed).filter_map(file => @files[file])
      @files.retain((file, _) => not removed.has(file))
      for reviewer in affected { @drop_objections(reviewer) }
      @start_again(affected)
    }
    :merge => @status = "merged"
    :close => @status = "closed"
    :hand_over(from, to) => @hand_over(from, to, choice.project)
  }
}

fn Model.hand_over(edit self, from: Who, to: Who, project: Project) {
  for file in @files_to_hand_over(from, to, project) { @files[file] = to }
  if not @reviews(from) {
    @handed_over.add(from)
    for edit point in @points {
      if point.by == from { point.by = to }
      if point.to == from { point.to = to }
    }

    @points.retain(point => point.by != point.to)
  }

  if @objections.has(from) { @objections.push(to) }
  @start_again([to])
}

// Each new file goes to the person that it's due to, if there is one. The server places the rest.
fn Model.add(
  edit self,
  files: [File],
  asked_for: Who?,
  choice: Choice,
  removed: [File] = [],
  touched: [Who] = [],
) {
  due = Map.of(files, file => {
    (file, @honored_for(file, asked_for, choice) else @objector_for(file, removed, choice))
  })

  @place(files.filter(file => due[file] is none), choice, touched)
  for file, who in due {
    if who is not none { @files[file] = who }
  }
}

// Returns the one who was asked for, if they get this file.
fn Model.honored_for(self, added: File, asked_for: Who?, choice: Choice) -> Who? {
  who = try asked_for
  candidates = choice.project.candidates(added, @author)
  objectors = @objectors_in_line(candidates)
  allowed = if objectors.is_empty() { candidates } else { objectors }
  if allowed.has(who) and not choice.away.has(who) { who } else { none }
}

// Returns the objector who gets a file that a revision adds, if any may review it.
fn Model.objector_for(self, added: File, removed: [File], choice: Choice) -> Who? {
  candidates = choice.project.candidates(added, @author)
  able = choice.without_away(@objectors_in_line(candidates))
  able.first_where(who => @files.all((file, reviewer) => reviewer != who or removed.has(file)))
    else able.first()
}

// Those who handed over are in line for a file only if no other objector may review it.
fn Model.objectors_in_line(self, candidates: [Who]) -> List<Who> {
  objectors = @objections.filter(who => candidates.has(who))
  if objectors.all(who => @handed_over.has(who)) { return objectors }
  objectors.filter(who => not @handed_over.has(who))
}

// Whom the server chose for each file, and what it had to go by.
data Choice { reviewers: Map<Text, Who>, project: Project, loads: List<Int>, away: Set<Who> }

// Nobody is passed over if they're all away.
fn Choice.without_away(self, people: List<Who>) -> List<Who> {
  if people.all(who => @away.has(who)) { return people }
  people.filter(who => not @away.has(who))
}

fn Model.new(number: Int, author: Who, files: [File], asked_for: Who?, choice: Choice) -> Model {
  var model = Model {
    project: choice.project.name,
    number,
    author,
    said: [Said { by: author, kind: "proposal" }],
  }

  model.add(files, asked_for, choice)
  model
}

// Gives these files to those whom the server chose, if the rules allow that. The same revision
// edits or removes a file of each of those in `touched`.
fn Model.place(edit self, files: [File], choice: Choice, touched: [Who] = []) {
  present = Who.all.filter(who => @reviews(who))
  needs = files.map(file => choice.without_away(choice.project.candidates(file, @author)))
  for at, file in files {
    seated = needs[at].filter(who => present.has(who))
    preferences = [
      seated.filter(who => not @approved.has(who)),
      seated.filter(who => touched.has(who)),
      needs[at],
    ]
    chosen: Who? = choice.reviewers.get(file.path)
    expect match preferences.first_where(people => not people.is_empty()) {
      some(best) => best.any(who => chosen == who)
      none => chosen is none
    }

    // With only one file, all of its candidates cover as much.
    if files.size == 1 and seated.is_empty() {
      expect chosen == needs[at].min_by(who => choice.loads[Int(who)])
    }

    @files[file] = chosen
  }

  // Each newcomer has a file that no other reviewer could have taken.
  team = Who.all.filter(who => present.has(who) or @reviews(who))
  for newcomer in team.filter(who => not present.has(who)) {
    expect needs.any(people => people.filter(who => team.has(who)) == [newcomer])
  }

  // One who loses their approval has a file that nobody else who has to review could have taken.
  at_ease = present.filter(who => @approved.has(who) and not touched.has(who))
  at_work = team.filter(who => not at_ease.has(who) or files.any(file => @files[file] == who))
  for recalled in at_ease.filter(who => at_work.has(who)) {
    expect needs.any(people => people.filter(who => at_work.has(who)) == [recalled])
  }
}

fn Model.follow_table(edit self, choice: Choice) {
  misplaced = @files.keys().filter(file => {
    candidates = choice.project.candidates(file, @author)
    if @files[file] is some(who) { not candidates.has(who) } else { candidates.size > 0 }
  })

  if @status != "open" or misplaced.is_empty() { return }
  @said.push(Said { by: none, kind: "reassignment" })
  @place(misplaced, choice)
  @start_again(misplaced.filter_map(file => @files[file]))
}

fn Model.drop_objections(edit self, who: Who) {
  @points.retain(point => not (point.is_objection and point.by == who))
}

fn Model.start_again(edit self, people: [Who]) {
  for who in people {
    @handed_over.swap_remove(who)
    @approved.swap_remove(who)
    @changed_in[Int(who)] = @said.size
    @called_by[Int(who)] = @said.size
  }

  for point in @points {
    if not @takes_part(point.to) { @called_by[Int(point.by)] = @said.size }
  }

  @points = @points.filter(point => @takes_part(point.by) and @takes_part(point.to))
}

fn Model.pass_an_hour(edit self) {
  for who in Who.all {
    has_turn = not @duties(who).is_empty()
    @this_turn[Int(who)] = if has_turn { @this_turn[Int(who)] + 1 } else { 0 }
    if has_turn { @total[Int(who)] += 1 }
  }
}

// Draws `count` times, and leaves out repeats.
fn some_of<T: Plain + Equal>(items: [T], count: Int) -> List<T> {
  var drawn = List<T>()
  for _ in 0..count { _ = drawn.push_unique(sim.one_of(items)) }
  drawn
}

fn anyone_or_nobody() -> Who? {
  if Sim.below(2) == 0 { none } else { sim.one_of(Who.all) }
}

// Most steps are by someone who could make them, so that a discussion gets somewhere.
fn Model.any_step(self) -> (Who, Step) {
  anyone = sim.one_of(Who.all)
  reviewer = sim.one_of(@files.values()) else anyone
  author = sim.one_of([@author, @author, anyone])
  match Sim.below(14) {
    0 => (anyone, :comment)
    1 => (sim.one_of([reviewer, anyone]), :ask(sim.one_of([@author, sim.one_of(Who.all)])))
    2 => (author, :ask(reviewer))
    3 => (sim.one_of([reviewer, reviewer, anyone]), :object)
    4 => (author, :revise(some_of(File.all, 1 + Sim.below(2)), [], anyone_or_nobody()))
    5 => {
      (changed, removed) = (some_of(File.all, Sim.below(2)), some_of(File.all, Sim.below(3)))
      (author, :revise(changed, removed, anyone_or_nobody()))
    }
    6 => (anyone, :approve(1 + Sim.below(@said.size + 1)))
    7 => (anyone, sim.one_of([Step.merge, :close]))
    8 | 9 if not @points.is_empty() => {
      point = sim.one_of(@points)
      (sim.one_of([point.to, point.by, anyone]), :answer(point.entry))
    }
    10 | 11 if @is_ready() => (author, :merge)
    else => (reviewer, :approve(@said.size))
  }
}

// A step that keeps the proposal open, and is likely to be an objection or to add or remove a file.
fn Model.any_step_of_a_dispute(self) -> (Who, Step) {
  reviewer = sim.one_of(@files.values()) else @author
  removed = some_of(@files.keys(), Sim.below(4))
  match Sim.below(6) {
    0 => (reviewer, :object)
    1 => (reviewer, :approve(@said.size))
    else => {
      changed = some_of(File.all, Sim.below(4)).filter(it => not removed.has(it))
      (@author, :revise(changed, removed, anyone_or_nobody()))
    }
  }
}

// Most are between two reviewers with a question open, or from a file's reviewer to a maintainer.
fn Model.any_handover(self, project: Project) -> (Who, Step) {
  questions = @points.filter(point => @reviews(point.by) and @reviews(point.to))
  if not questions.is_empty() and Sim.below(2) == 0 {
    Point { by, to, .. } = sim.one_of(questions)
    return (project.lead, sim.one_of([Step.hand_over(by, to), :hand_over(to, by)]))
  }

  (anyone, file) = (sim.one_of(Who.all), sim.one_of(@files.keys()))
  from = @files[file] else anyone
  to = sim.one_of(project.candidates(file, @author).filter(who => who != from) + [anyone])
  (sim.one_of([from, to, project.lead, sim.one_of(Who.all)]), :hand_over(from, to))
}

// A question between two who take part, or an answer to anything that's open.
fn Model.any_step_of_a_conversation(self) -> (Who, Step) {
  if not @points.is_empty() and Sim.below(3) == 0 {
    point = sim.one_of(@points)
    return (sim.one_of([point.to, point.by, sim.one_of(Who.all)]), :answer(point.entry))
  }

  people = Who.all.filter(who => @takes_part(who))
  (sim.one_of(people), :ask(sim.one_of(people)))
}

fn paths(files: [File]) -> List<Text> { files.map<Text>(file => file.path) }

fn Model.path(self) -> Text { "/projects/{@project}/proposals/{@number}" }

fn Model.send(self, client: TestClient, step: Step) -> Reply {
  text = json.object().put("text", @text_of(@said.size + 1))
  (route, body) = match step {
    :comment => ("comments", text)
    :ask(to) => ("questions", text.put("to", to.name))
    :object => ("objections", text)
    :answer(entry) => ("answers", text.put("entry", entry))
    :approve(seen) => ("approvals", text.put("seen", seen))
    :revise(changed, removed, _) =>
      ("revisions", text.put("changed", paths(changed)).put("removed", paths(removed)))
    :merge => ("merge", text)
    :close => ("close", text)
    :hand_over(from, to) => ("handovers", text.put("from", from.name).put("to", to.name))
  }

  name = if step is :revise(_, _, asked_for) { asked_for?.name } else { none }
  client.post("{@path()}/{route}", finish_naming(body, name))
}

fn Model.text_of(self, entry: Int) -> Text {
  if entry == 1 { "Please look." } else { "Entry {entry} of {@project} {@number}" }
}

// Gives some folders new maintainers, or none, and lets the open proposals catch up.
fn Project.change_table(edit self, lead: TestClient, draws: Int, max_names: Int) {
  for _ in 0..draws {
    folder = sim.one_of<Text>(["/", "net/", "net/tls/", "ui/"])
    @maintainers[folder] = some_of(Who.all, Sim.below(max_names + 1))
  }

  @maintainers.retain((_, people) => people.size > 0)
  rows = @maintainers.map((folder, people) => "{folder} {people.map(who => who.name).join(" ")}")
  set_owners(lead, rows, @name)
  wait(5s)
}

data ShownReviewer { name: Who, away: Bool, approved: Bool, files: List<Text> }
data ShownTime { name: Who, total_seconds: Int }

data ShownProposal is Json {
  status: Text,
  reviewers: List<ShownReviewer>,
  unreviewed_files: List<Text>,
  times: List<ShownTime>,
}

fn ShownProposal.reviewer_by_path(self) -> Map<Text, Who> {
  Map.of_pairs(
    @reviewers.flat_map(reviewer => reviewer.files.map<(Text, Who)>(path => (path, reviewer.name)))
  )
}

fn hours(seconds: Int) -> Int { (seconds + 1_800) / 3_600 }

fn Model.compare_proposal(self, shown: ShownProposal, away: Set<Who>) {
  reviewers = shown.reviewer_by_path()
  expect shown.status == @status
  expect reviewers.size + shown.unreviewed_files.size == @files.size
  for file, reviewer in @files {
    expect reviewers.get(file.path) == reviewer
    expect shown.unreviewed_files.has(file.path) == (reviewer is none)
  }

  for reviewer in shown.reviewers {
    expect reviewer.approved == @approved.has(reviewer.name)
    expect reviewer.away == away.has(reviewer.name)
  }

  for who in Who.all {
    seconds = shown.times.filter(time => time.name == who).sum(time => time.total_seconds)
    expect hours(seconds) == @total[Int(who)]
  }
}

fn Model.compare_item(self, who: Who, inbox: Reply, at: Int) {
  duties = @duties(who)
  Owed { task, entry } = duties[0]
  Said { by, kind } = @said[entry - 1]
  expect inbox.text_at("items.{at}.project") == @project
  expect inbox.int_at("items.{at}.number") == @number
  expect inbox.text_at("items.{at}.task") == task
  expect inbox.int_at("items.{at}.comment.entry") == entry
  expect inbox.text_at("items.{at}.comment.kind") == kind
  if by is some(writer) {
    expect inbox.text_at("items.{at}.comment.by") == writer.name
    expect inbox.text_at("items.{at}.comment.text") == @text_of(entry)
  }

  expect inbox.int_at("items.{at}.other_duties") == duties.size - 1
  expect inbox.int_at("items.{at}.last_entry") == @said.size
  expect hours(inbox.int_at("items.{at}.this_turn_seconds")) == @this_turn[Int(who)]
  expect hours(inbox.int_at("items.{at}.total_seconds")) == @total[Int(who)]
}

type World {
  clients: List<TestClient>,
  projects: Map<Text, Project> = Map(),
  proposals: List<Model> = [],
  away: Set<Who> = Set(),
  max_names: Int = 3,  // The most that are drawn for a folder.
}

fn World.show(self, path: Str) -> ShownProposal {
  json.decode<ShownProposal>(@clients[0].get(path).body)
}

fn World.choice(self, project: Str, number: Int) -> Choice {
  Choice {
    reviewers: @show("/projects/{project}/proposals/{number}").reviewer_by_path(),
    project: @projects[project],
    loads: Who.all.map<Int>(
      who => @proposals.count(model => model.status == "open" and model.reviews(who))
    ),
    away: @away,
  }
}

fn World.add_project(edit self, name: Str, lead: Who) {
  expect create_project(@clients[Int(lead)], name).status() == 201
  @projects[name] = Project { name, lead }
  @change_table(name, 6)
}

fn World.change_table(edit self, name: Str, draws: Int) {
  lead = @projects[name].lead
  @projects[name].change_table(@clients[Int(lead)], draws, @max_names)
  for at in 0..@proposals.size {
    if @proposals[at].project != name { continue }
    choice = @choice(name, @proposals[at].number)
    @proposals[at].follow_table(choice)
  }
}

fn World.add_proposal(edit self, project: Str) {
  (author, files) = (sim.one_of(Who.all), some_of(File.all, 1 + Sim.below(5)))
  number = @proposals.count(model => model.project == project) + 1
  asked_for = anyone_or_nobody()
  reply = propose(@clients[Int(author)], paths(files).join(" "), project, asked_for?.name)
  expect reply.int_at("number") == number
  model = Model(number, author, files, asked_for, @choice(project, number))
  @proposals.push(model)
}

fn World.set_anyone_away_or_back(edit self) {
  (who, is_away) = (sim.one_of(Who.all), sim.one_of([true, false]))
  set_away(@clients[Int(who)], is_away)
  if is_away { _ = @away.add(who) } else { _ = @away.swap_remove(who) }
}

fn World.make_any_move(edit self) {
  // A second draw makes an open proposal the likelier.
  var at = Sim.below(@proposals.size)
  if @proposals[at].status != "open" { at = Sim.below(@proposals.size) }

  (who, step) = @proposals[at].any_step()
  @make_move(at, who, step)
}

fn World.make_move(edit self, at: Int, who: Who, step: Step) {
  model = @proposals[at]
  status = model.send(@clients[Int(who)], step).status()
  if not model.allows(who, step, @projects[model.project], @away) {
    expect 400 <= status < 500
    return
  }

  expect status == 201
  choice = @choice(model.project, model.number)
  @proposals[at].play(who, step, choice)
}

// Each step needs an hour of its own, since the model orders a list by whole hours.
fn World.pass_an_hour(edit self) {
  wait(1h)
  for edit model in @proposals { model.pass_an_hour() }
}

fn World.compare(self) {
  for model in @proposals { model.compare_proposal(@show(model.path()), @away) }
  for who in Who.all {
    inbox = @clients[Int(who)].get("/inbox")
    waiting = @proposals.filter(model => not model.duties(who).is_empty())
    expect inbox.int_at("items.size") == waiting.size
    for at, model in waiting.sorted_by(model => -model.this_turn[Int(who)]) {
      model.compare_item(who, inbox, at)
    }
  }
}

test "everyone's list agrees with a plain model" (_seed: u32) with scenarios {
  set_time_limit(5m)
  with_server(() => {
    var world = World { clients: Who.all.map(who => sign_up(who.name)) }
    world.add_project("kite", :lea)
    world.add_project("kite2", :ann)
    for project in ["kite", "kite2", "kite"] {
      world.add_proposal(project)
      world.pass_an_hour()
    }

    for _ in 0..60 {
      if Sim.below(4) == 0 { world.set_anyone_away_or_back() }
      project = sim.one_of(world.projects.keys())
      match Sim.below(25) {
        0 => {
          kill()
          start([])
        }
        1 => world.add_proposal(project)
        2..=4 => world.change_table(project, 2)
        else => world.make_any_move()
      }

      world.pass_an_hour()
      world.compare()
    }
  })
}

test "files that come and go while reviewers object are placed as the model says" (_seed: u32)
    with scenarios {
  set_time_limit(5m)
  with_server(() => {
    var world = World { clients: Who.all.map(who => sign_up(who.name)) }
    world.add_project("kite", :lea)
    world.add_proposal("kite")
    for _ in 0..60 {
      if Sim.below(4) == 0 { world.set_anyone_away_or_back() }
      if Sim.below(5) == 0 {
        world.change_table("kite", 2)
      } else {
        (who, step) = world.proposals[0].any_step_of_a_dispute()
        world.make_move(0, who, step)
      }

      world.pass_an_hour()
      world.compare()
    }
  })
}

test "handovers pass on files, questions and objections as the model says" (_seed: u32)
    with scenarios {
  set_time_limit(5m)
  with_server(() => {
    // A file can only be handed over if its folder has several maintainers.
    var world = World { clients: Who.all.map(who => sign_up(who.name)), max_names: 8 }
    world.add_project("kite", :lea)
    world.add_proposal("kite")
    for _ in 0..60 {
      if Sim.below(4) == 0 { world.set_anyone_away_or_back() }
      if Sim.below(10) == 0 {
        world.change_table("kite", 2)
      } else {
        model = world.proposals[0]
        (who, step) = match Sim.below(3) {
          0 => model.any_step_of_a_dispute()
          1 => model.any_step_of_a_conversation()
          else => model.any_handover(world.projects["kite"])
        }

        world.make_move(0, who, step)
      }

      world.pass_an_hour()
      world.compare()
    }
  })
}
