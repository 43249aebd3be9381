// Helpers for the tests that run the real server on a simulated network, disk and clock.
import json { Json }
import server/scenarios { Reply, TestClient, anonymous, as_user }
import ./main

pub fn with_server(scene: fn()) { scenarios.run(main.main, scene) }

pub fn sign_up(name: Str) -> TestClient {
  as_user(name).with_login(anonymous().post("/join", "name={name}&password={name}+password", :form))
}

pub fn log_in(name: Str) -> TestClient {
  as_user(name)
    .with_login(anonymous().post("/login", "name={name}&password={name}+password", :form))
}

data Owners is Json { folder: Text, maintainers: List<Text> }

// Each row is a folder and then its maintainers, as in "src/ ann bo".
pub fn owners_table(rows: [Str]) -> Text {
  owners = rows.map(row => {
    words = row.words().map<Text>(word => word)
    Owners { folder: words[0], maintainers: copy words[1..] }
  })

  json.object().put("owners", owners).finish()
}

pub data Kite { lea: TestClient, ann: TestClient, bo: TestClient, zed: TestClient }

// Sets up the project "kite", which Lea leads. Zed maintains nothing.
pub fn set_up_kite() -> Kite {
  lea = sign_up("lea")
  kite = Kite { lea, ann: sign_up("ann"), bo: sign_up("bo"), zed: sign_up("zed") }
  expect lea.post("/projects", `{"name":"kite"}`).status() == 201
  owners = owners_table(["net/ ann", "ui/ bo", "docs/ ann bo"])
  expect lea.put("/projects/kite/owners", owners).status() == 200
  kite
}

// `files` are separated by spaces.
pub fn propose(
  author: TestClient,
  files: Str,
  project: Str = "kite",
  naming: Str? = none,
) -> Reply {
  body = json.object()
    .put("title", "Retry")
    .put("text", "Please look.")
    .put("files", files.words().list())
  author.post("/projects/{project}/proposals", finish_naming(body, naming))
}

pub fn finish_naming(take body: json.Writer, reviewer: Str?) -> Text {
  name = reviewer else return body.finish()
  body.put("reviewer", name).finish()
}

// Makes a move on kite's first proposal.
pub fn post(client: TestClient, route: Str, body: Str) -> Reply {
  client.post("/projects/kite/proposals/1/{route}", body)
}

pub fn object(reviewer: TestClient) {
  expect post(reviewer, "objections", `{"text":"It leaks."}`).status() == 201
}

pub fn approve(reviewer: TestClient, seen: Int) {
  expect post(reviewer, "approvals", json.object().put("seen", seen).finish()).status() == 201
}

pub fn revise(author: TestClient, add: Str = "", remove: Str = "", naming: Str? = none) {
  body = json.object().put("changed", add.words().list()).put("removed", remove.words().list())
  expect post(author, "revisions", finish_naming(body, naming)).status() == 201
}

data Reviewer { name: Text, approved: Bool, files: List<Text> }
data Duty { name: Text, task: Text, entry: Int }
data Shown is Json { reviewers: List<Reviewer>, duties: List<Duty> }

fn show(client: TestClient, number: Int = 1) -> Shown {
  json.decode<Shown>(client.get("/projects/kite/proposals/{number}").body)
}

pub fn reviewers(client: TestClient, number: Int = 1) -> Text {
  show(client, number).reviewers
    .map(it => "{it.name}{if it.approved { " approved" } else { "" }}: {it.files.join(" ")}")
    .join(", ")
}

pub fn duties(client: TestClient) -> Text {
  show(client).duties.map(it => "{it.name} {it.task} {it.entry}").join(", ")
}

pub data Team {
  lea: TestClient,
  ann: TestClient,
  bob: TestClient,
  cyd: TestClient,
  zed: TestClient,
}

// Sets up another "kite", whose table is empty.
pub fn sign_up_team() -> Team {
  lea = sign_up("lea")
  team = Team {
    lea,
    ann: sign_up("ann"),
    bob: sign_up("bob"),
    cyd: sign_up("cyd"),
    zed: sign_up("zed"),
  }

  expect lea.post("/projects", `{"name":"kite"}`).status() == 201
  team
}

// Zed has proposed these files. Ann has those in net/ and doc/, and Cyd those in ui/. Bob and Cyd
// have since become maintainers of net/ too.
pub fn set_up_team(files: Str = "net/a.c ui/b.c") -> Team {
  team = sign_up_team()
  set_net_maintainers(team.lea, "ann")
  expect propose(team.zed, files).status() == 201
  set_net_maintainers(team.lea, "ann bob cyd")
  team
}

pub fn set_net_maintainers(lea: TestClient, names: Str) {
  owners = owners_table(["net/ {names}", "doc/ ann", "ui/ cyd"])
  expect lea.put("/projects/kite/owners", owners).status() == 200
}

pub fn set_away(client: TestClient, is_away: Bool) {
  body = json.object().put("away", is_away).finish()
  reply = client.put("/away", body)
  expect reply.status() == 200 and reply.body == body
}

// Sends requests until one is refused by a quota, and returns how many were accepted.
pub fn count_accepted(most: Int, send: fn(Int) -> Reply) -> Int {
  for count in 0..most {
    reply = send(count)
    if reply.status() >= 300 {
      expect reply.status() == 409 and reply.contains("too much")
      return count
    }
  }

  most
}

pub fn set_up_sole_maintainer() -> Team {
  team = sign_up_team()
  expect team.lea.put("/projects/kite/owners", owners_table(["/ ann"])).status() == 200
  team
}
