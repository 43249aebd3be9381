// Helpers for the tests that run the real server on a simulated network, disk and clock.
import json { Json }
import server/scenarios { Reply, TestClient, anonymous, as_user }
import ./main

pub fn with_server(scene: fn()) { scenarios.run(main.main, scene) }

pub fn sign_up(name: Str) -> TestClient {
  as_user(name).with_login(anonymous().post("/join", "name={name}&password={name}+password", :form))
}

pub fn log_in(name: Str) -> TestClient {
  as_user(name)
    .with_login(anonymous().post("/login", "name={name}&password={name}+password", :form))
}

pub fn under_key(client: TestClient, key: Int) -> TestClient {
  client.with_header("idempotency-key", "key-{key}")
}

pub fn create_project(lead: TestClient, name: Str) -> Reply {
  lead.post("/projects", json.object().put("name", name).finish())
}

data Owners is Json { folder: Text, maintainers: List<Text> }

// Each row is a folder and then its maintainers, as in "src/ ann bob".
pub fn send_table(sender: TestClient, rows: [Text], project: Str = "kite") -> Reply {
  owners = rows.map(row => {
    words = row.words().map<Text>(word => word)
    Owners { folder: words[0], maintainers: copy words[1..] }
  })

  sender.put("/projects/{project}/owners", json.object().put("owners", owners).finish())
}

pub fn set_owners(lead: TestClient, rows: [Text], project: Str = "kite") {
  expect send_table(lead, rows, project).status() == 200
}

pub data Team {
  lea: TestClient,
  ann: TestClient,
  bob: TestClient,
  cyd: TestClient,
  zed: TestClient,
}

const usual_table: List<Text> = ["net/ ann", "ui/ bob", "docs/ ann bob"]

// Sets up the project "kite", which Lea leads. Zed is its usual author, and maintains nothing.
pub fn set_up_kite(rows: [Text] = usual_table) -> Team {
  lea = sign_up("lea")
  team = Team {
    lea,
    ann: sign_up("ann"),
    bob: sign_up("bob"),
    cyd: sign_up("cyd"),
    zed: sign_up("zed"),
  }

  expect create_project(lea, "kite").status() == 201
  set_owners(lea, rows)
  team
}

// Zed has proposed these files. Ann has those in net/ and doc/, and Cyd those in ui/. Bob and Cyd
// have since become maintainers of net/ too.
pub fn set_up_shared_net(files: Str = "net/a.c ui/b.c") -> Team {
  team = set_up_kite(["net/ ann", "doc/ ann", "ui/ cyd"])
  expect propose(team.zed, files).status() == 201
  set_owners(team.lea, ["net/ ann bob cyd", "doc/ ann", "ui/ cyd"])
  team
}

// `files` are separated by spaces.
pub fn propose(
  author: TestClient,
  files: Str,
  project: Str = "kite",
  naming: Str? = none,
) -> Reply {
  body = json.object()
    .put("title", "Retry")
    .put("text", "Please look.")
    .put("files", files.words().list())
  author.post("/projects/{project}/proposals", finish_naming(body, naming))
}

pub fn finish_naming(take body: json.Writer, reviewer: Str?) -> Text {
  name = reviewer else return body.finish()
  body.put("reviewer", name).finish()
}

// Makes a move on a proposal.
pub fn post(
  client: TestClient,
  route: Str,
  body: Str,
  number: Int = 1,
  project: Str = "kite",
) -> Reply {
  client.post("/projects/{project}/proposals/{number}/{route}", body)
}

pub fn object(reviewer: TestClient) {
  expect post(reviewer, "objections", `{"text":"It leaks."}`).status() == 201
}

pub fn approve(reviewer: TestClient, seen: Int) {
  expect post(reviewer, "approvals", json.object().put("seen", seen).finish()).status() == 201
}

pub fn revise(author: TestClient, add: Str = "", remove: Str = "", naming: Str? = none) {
  body = json.object().put("changed", add.words().list()).put("removed", remove.words().list())
  expect post(author, "revisions", finish_naming(body, naming)).status() == 201
}

pub fn inbox_size(client: TestClient) -> Int { client.get("/inbox").int_at("items.size") }

data Reviewer { name: Text, approved: Bool, files: List<Text> }
data Duty { name: Text, task: Text, entry: Int }
data Shown is Json { reviewers: List<Reviewer>, duties: List<Duty> }

fn show(client: TestClient, number: Int = 1) -> Shown {
  json.decode<Shown>(client.get("/projects/kite/proposals/{number}").body)
}

pub fn reviewers(client: TestClient, number: Int = 1) -> Text {
  show(client, number).reviewers
    .map(it => "{it.name}{if it.approved { " approved" } else { "" }}: {it.files.join(" ")}")
    .join(", ")
}

pub fn duties(client: TestClient) -> Text {
  show(client).duties.map(it => "{it.name} {it.task} {it.entry}").join(", ")
}

pub fn set_away(client: TestClient, is_away: Bool) {
  body = json.object().put("away", is_away).finish()
  reply = client.put("/away", body)
  expect reply.status() == 200 and reply.body == body
}

// Sends requests until one is refused by a quota, and returns how many were accepted.
pub fn count_accepted(most: Int, send: fn(Int) -> Reply) -> Int {
  for count in 0..most {
    reply = send(count)
    if reply.status() >= 300 {
      expect reply.status() == 409 and reply.contains("too much")
      return count
    }
  }

  most
}
