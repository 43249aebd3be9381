// These tests run the real server on a simulated network, disk and clock.
import json
import tasks
import server/access_test { Customer }
import server/request_search
import server/scenarios { TestClient, anonymous, kill, start, wait }
import ./scenes {
  create_project, log_in, post, propose, send_table, set_owners, set_up_kite, sign_up, Team,
  with_server,
}

test "a project's name is taken once, and stays taken after a crash" with scenarios {
  with_server(() => {
    (lea, bob) = (sign_up("lea"), sign_up("bob"))
    expect create_project(anonymous(), "kite").status() == 401
    expect create_project(lea, "a/b").status() == 400
    expect create_project(lea, "kite").text_at("lead") == "lea"

    kill()
    start([])
    expect create_project(bob, "kite").status() == 409
  })
}

test "of those who race for a project's name, just one becomes its lead" with scenarios {
  with_server(() => {
    names = ["lea", "ann", "bob"]
    clients = names.map(name => sign_up(name))
    statuses = simulate(only: [], () => {
      tasks.map_index(3, i => create_project(clients[i], "kite").status())
    })

    expect statuses.sorted() == [201, 409, 409]
    winner = statuses.find(201) else panic("one of them won")
    expect clients[0].get("/projects/kite").text_at("lead") == names[winner]
  })
}

test "only the lead sets the ownership table, and it has to name real people and folders"
    with scenarios {
  with_server(() => {
    (lea, ann) = (sign_up("lea"), sign_up("ann"))
    _ = create_project(lea, "kite")
    rows: List<Text> = ["src/ ANN lea ann"]
    expect send_table(ann, rows).status() == 403
    expect send_table(lea, rows, "other").status() == 404
    expect send_table(lea, rows).status() == 200

    expect send_table(lea, ["src/ zed"]).text_at("field") == "owners[0].maintainers[0]"
    expect send_table(lea, ["src ann"]).status() == 400
    expect send_table(lea, ["src/"]).status() == 400
    expect send_table(lea, ["src/ ann", "src/ lea"]).status() == 400
    expect ann.get("/projects/kite").json_at("owners")
      == `[{"folder":"src/","maintainers":["ann","lea"]}]`
  })
}

test "a person whose name is an e-mail address can be asked a question, and be a maintainer"
    with scenarios {
  with_server(() => {
    Team { lea, ann, zed, .. } = set_up_kite()
    _ = propose(sign_up("cyd@example.org"), "net/a")
    expect post(ann, "questions", `{"to":"cyd@example.org","text":"Why?"}`).status() == 201
    set_owners(lea, ["ui/ cyd@example.org"])
    expect propose(zed, "ui/a").text_at("reviewers.0.name") == "cyd@example.org"
  })
}

test "a proposal gets reviewers for its files, and waits on them" with scenarios {
  with_server(() => {
    Team { lea, zed, .. } = set_up_kite()
    expect propose(zed, "net/a docs/a README net/a").status() == 201
    wait(2h)

    shown = lea.get("/projects/kite/proposals/1")
    expect shown.json_at("reviewers.0")
      == `{"name":"ann","away":false,"approved":false,"files":["net/a","docs/a"]}`
    expect shown.json_at("duties.1") == `{"name":"lea","task":"review","entry":1}`
    expect shown.int_at("reviewers.size") == 2 and shown.int_at("times.0.total_seconds") == 7_200
    expect propose(lea, "README").json_at("unreviewed_files") == `["README"]`

    expect propose(zed, "").status() == 400
    expect propose(zed, "ui/../net/a").status() == 400
    expect propose(zed, "a", project: "other").status() == 404
    expect lea.get("/projects/kite/proposals/3").status() == 404
  })
}

test "those who maintain a folder share its reviews, which are listed in pages" with scenarios {
  with_server(() => {
    zed = set_up_kite().zed
    for _ in 0..3 { _ = propose(zed, "docs/a") }

    first = zed.get("/projects/kite/proposals?limit=2")
    expect first.json_at("proposals.0.waiting_on") == `["ann"]`
    expect first.json_at("proposals.1.waiting_on") == `["bob"]`
    rest = zed.get("/projects/kite/proposals?from={first.text_at("next")}")
    expect rest.int_at("proposals.0.number") == 3 and rest.json_at("next") == "null"
    expect zed.get("/projects/kite/proposals?status=merged").int_at("proposals.size") == 0
  })
}

test "a name, a title, a text and a list of files stop at their limits" with scenarios {
  with_server(() => {
    zed = set_up_kite().zed
    for (over, status) in [(0, 201), (1, 400)] {
      expect create_project(zed, "a".repeat(64 + over)).status() == status

      titled = json.object().put("title", "é".repeat(200 + over)).put("files", ["a"])
      expect zed.post("/projects/kite/proposals", titled.finish()).status() == status
      expect propose(zed, "a".repeat(1_024 + over)).status() == status
      expect propose(zed, List.filled_by(1_000 + over, i => "{i}").join(" ")).status() == status

      comment = json.object().put("text", "a".repeat(16_000 + over))
      expect post(zed, "comments", comment.finish()).status() == status
    }
  })
}

test "a body stops at 128 KiB, or at 5 MiB for a revision, whatever it holds" with scenarios {
  with_server(() => {
    zed = set_up_kite(["/ ann"]).zed
    _ = propose(zed, "a")
    for (over, status) in [(0, 201), (1, 413)] {
      comment = `{"text":"Hello"}`.pad_end(131_072 + over)
      expect post(zed, "comments", comment).status() == status
      revision = `{"changed":["a"]}`.pad_end(5_242_880 + over)
      expect post(zed, "revisions", revision).status() == status
    }

    expect zed.get("/projects/kite/proposals/1").int_at("last_entry") == 3
  })
}

test "a table stops at 2,000 folders, and 20 names for each" with scenarios {
  with_server(() => {
    lea = set_up_kite().lea
    for (over, status) in [(0, 200), (1, 400)] {
      rows = List.filled_by(2_000 + over, i => "{i}/ ann")
      expect send_table(lea, rows).status() == status
      expect send_table(lea, ["/" + " ann".repeat(20 + over)]).status() == status
    }
  })
}

test "a table stops at 1,000 people" with scenarios {
  set_time_limit(5m)
  with_server(() => {
    lea = set_up_kite().lea
    for i in 0..=1_000 {
      if i == 500 { wait(1h) }  // One address may only sign up 600 in an hour.
      _ = sign_up("p{i}")
    }

    for (over, status) in [(0, 200), (1, 400)] {
      rows = List.filled_by(1_000 + over, i => "{i}/ p{i}")
      expect send_table(lea, rows).status() == status
    }
  })
}

// A customer is one project. Its first proposal goes through each kind of move and stays open.
fn set_up_customer(name: Str) -> Customer {
  (lead, author, spare) = (sign_up(name), sign_up("{name}-author"), log_in(name))

  // If the project has the same name as its lead, the access test can't make POST /projects work.
  project = "{name}-project"
  _ = create_project(lead, project)
  set_owners(lead, ["src/ {name}"], project)
  for _ in 0..4 { _ = propose(author, "src/a src/b", project) }
  _ = sign_up("{name}-deputy")
  set_owners(lead, ["src/ {name} {name}-deputy"], project)

  handover = json.object().put("from", name).put("to", "{name}-deputy").finish()
  question = json.object().put("to", "{name}-author").put("text", "Why, {name}?").finish()
  moves: List<(TestClient, Int, Str, Str)> = [
    (lead, 1, "questions", question),
    (author, 1, "answers", `{"entry":2,"text":"Speed."}`),
    (author, 1, "revisions", `{"changed":["src/a"]}`),
    (lead, 1, "approvals", `{"seen":4}`),
    (lead, 1, "objections", `{"text":"It leaks."}`),
    (lead, 2, "approvals", `{"seen":1}`),
    (lead, 3, "approvals", `{"seen":1}`),
    (author, 3, "merge", `{}`),
    (lead, 4, "handovers", handover),
  ]

  for (client, number, route, body) in moves {
    expect post(client, route, body, number, project).status() == 201
  }

  Customer {
    people: [lead, author],
    refused: [(author, "PUT /projects/:project/owners")],
    leavers: [(spare, spare.new_request("POST", "/logout", ""))],
  }
}

// Projects are open, so anyone who's signed in may read one, post a proposal or a comment to it,
// be named as a maintainer, or be asked for as a reviewer.
test "each route keeps customers apart" with scenarios {
  set_time_limit(5m)
  access_test.run(with_server, set_up_customer, [
    :shared("GET /projects/*"),
    :shared("POST /projects/:project/proposals"),
    :shared("POST /projects/:project/proposals/:number/comments"),
    :shared_table("proposals"),
    :shared_input("PUT /projects/:project/owners", ""),  // The items of a list have no name.
    :shared_input("POST /projects/:project/proposals/:number/revisions", "reviewer"),
  ])
}

test "no sequence of requests breaks a rule" (seed: request_search.Seed) with scenarios {
  request_search.run(with_server, seed, set_up_customer)
}
