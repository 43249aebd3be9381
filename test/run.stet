// Sends the built server the largest table, proposal, revision and handover that it allows, with a
// kill before the last. Then it sends that proposal and revision again, asking for a reviewer, and
// last a table that moves every file of as many such proposals as one author may post.
import exec
import json { Json }
import settings
import unix
import web

data Owners is Json { folder: Text, maintainers: List<Text> }
data Joined is Json { token: Text }
data Outcome is Json { waiting_on: List<Text> }
data Item { task: Text, last_entry: Int }
data Inbox is Json { items: List<Item> }

const folder_count = 2_000
const file_count = 1_000
const maintainers_per_folder = 20

// Starts the server, and waits until it says that it's ready.
fn start() -> exec.Child {
  program = settings.program("PROGRAM") else panic("PROGRAM isn't set")
  options = exec.Start { output: :pipe, error: :inherit, overrides: exec.any_environment() }
  :started(server) = exec.start(program, options) else panic("the server didn't start")
  if Exec.stream(server, :output)?.next() is none { panic("the server didn't start") }
  server
}

fn join(name: Str) -> web.Client {
  url = settings.url("URL") else panic("URL isn't set")
  var api = web.Client { site: web.site(url) }
  login = json.object().put("name", name).put("password", "a long password").finish()
  api.auth = web.bearer_from_secret(api.post_json<Joined>("/join", login).token, url)
  api
}

fn folder(number: Int) -> Text { "{number.zero_pad(4)}/" }

// Each path is 1,024 bytes long, and as deep as that allows.
fn paths(first: Int) -> List<Text> {
  List.filled_by(file_count, i => "{folder(first + i)}{"a/".repeat(509)}z")
}

fn send_table(lead: web.Client, maintainers: List<Text>) {
  owners = List.filled_by(folder_count, i => Owners { folder: folder(i), maintainers })
  table = web.Request { method: "PUT", body: :json(json.object().put("owners", owners).finish()) }
  _ = lead.request("/projects/kite/owners", table)
}

fn proposal(text: Str) -> json.Writer {
  json.object().put("title", "t".repeat(200)).put("text", text).put("files", paths(0))
}

fn revision(text: Str) -> json.Writer {
  json.object().put("text", text).put("removed", paths(0)).put("changed", paths(file_count))
}

fn main() {
  var server = start()
  (lead, author) = (join("lea"), join("zed"))
  names = List.filled_by(maintainers_per_folder, i => "maintainer{i}")
  maintainers = names.map(name => join(name))

  _ = lead.post_json<json.RawJson>("/projects", `{"name":"kite"}`)
  send_table(lead, names)

  text = "a".repeat(16_000)
  _ = author.post_json<json.RawJson>("/projects/kite/proposals", proposal(text).finish())

  outcome =
    author.post_json<Outcome>("/projects/kite/proposals/1/revisions", revision(text).finish())
  if outcome.waiting_on != [names[0]] { panic("one reviewer should have been enough") }

  _ = exec.stop(server, :kill, 0s)
  server = start()
  if maintainers[0].get_json<Inbox>("/inbox").items != [Item { task: "review", last_entry: 2 }] {
    panic("the revision is lost")
  }

  _ = maintainers[0].request("/away", web.Request { method: "PUT", body: :json(`{"away":true}`) })
  handover = json.object().put("from", names[0]).put("to", names[1]).put("text", text).finish()
  handed = maintainers[1].post_json<Outcome>("/projects/kite/proposals/1/handovers", handover)
  if handed.waiting_on != [names[1]] { panic("every file should have changed hands") }

  named_proposal = proposal(text).put("reviewer", names[19]).finish()
  _ = author.post_json<json.RawJson>("/projects/kite/proposals", named_proposal)
  if maintainers[19].get_json<Inbox>("/inbox").items != [Item { task: "review", last_entry: 1 }] {
    panic("the proposal should have gone to the one it asked for")
  }

  named_revision = revision(text).put("reviewer", names[18]).finish()
  revised = author.post_json<Outcome>("/projects/kite/proposals/2/revisions", named_revision)
  if revised.waiting_on != [names[18]] { panic("every new file should have gone as asked") }

  stranger = join("eve")
  for _ in 0..29 {
    _ = stranger.post_json<json.RawJson>("/projects/kite/proposals", proposal(text).finish())
  }

  newcomers = names.map(name => "new-{name}")
  for name in newcomers { _ = join(name) }
  send_table(lead, newcomers)

  // On Windows, :term is a kill.
  stopped = exec.stop(server, :term, 10s)
  if stopped is not :exited(0) and Process.system() is not :windows {
    panic("the server didn't stop cleanly")
  }
}
