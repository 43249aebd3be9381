// What a new table may add to a project's proposals, and whom that may cost.
import tasks
import server/scenarios { becomes_true, wait }
import ./scenes {
  approve, count_accepted, create_project, post, propose, send_table, set_up_kite, sign_up, Team,
  with_server,
}

with scenarios

// The files 0/a, 1/a and so on, and the rows that give 0/ to m0, 1/ to m1 and so on.
fn numbered_files(count: Int) -> Text { List.filled_by(count, i => "{i}/a").join(" ") }
fn numbered_rows(count: Int) -> List<Text> { List.filled_by(count, i => "{i}/ m{i}") }

test "large proposals and then one table can't take an account far past its quota" {
  set_time_limit(5m)
  is_lead = each(true, false)
  with_server(() => {
    maintainers = List.filled_by(500, i => sign_up("m{i}"))
    (eve, project) = (sign_up("eve"), "e".repeat(64))
    lead = if is_lead { eve } else { maintainers[0] }
    expect create_project(lead, project).status() == 201
    posted = count_accepted(1_200, _ => propose(eve, numbered_files(500), project))

    // It adds about a quarter of a megabyte to each proposal.
    status = send_table(lead, numbered_rows(500), project).status()
    expect status == 409 or (status == 200 and posted <= 200)
  })
}

test "a table that would add too much to several days' proposals is refused, and changes nothing" {
  set_time_limit(5m)
  with_server(() => {
    for i in 0..500 { _ = sign_up("m{i}") }
    eve = sign_up("eve")
    expect create_project(eve, "e").status() == 201
    for _ in 0..2 {
      expect count_accepted(150, _ => propose(eve, numbered_files(500), "e")) == 150
      wait(24h)
    }

    expect send_table(eve, numbered_rows(500), "e").status() == 409
    wait(1m)
    expect eve.get("/projects/e").json_at("owners") == "[]"
    expect eve.get("/projects/e/proposals/1").int_at("last_entry") == 1

    // This names as many people, but adds only one to each proposal.
    expect send_table(eve, ["/ m0"] + numbered_rows(500).map(row => "x{row}"), "e").status() == 200
    expect becomes_true(1m, () => eve.get("/projects/e/proposals/300").int_at("last_entry") == 2)
  })
}

test "of two tables that race for the rest of a lead's quota, just one is saved" {
  set_time_limit(5m)
  with_server(() => {
    for i in 0..100 { _ = sign_up("m{i}") }
    (lea, projects) = (sign_up("lea"), ["a", "b"])
    for project in projects {
      expect create_project(lea, project).status() == 201
      author = sign_up("author-{project}")
      expect count_accepted(500, _ => propose(author, numbered_files(100), project)) == 500
    }

    statuses = tasks.map_index(2, i => send_table(lea, numbered_rows(100), projects[i]).status())
    expect statuses.sorted() == [200, 409]
  })
}

test "a stranger's proposals and a table can't silence the lead" {
  set_time_limit(5m)
  with_server(() => {
    for i in 0..100 { _ = sign_up("m{i}") }
    Team { lea, bob, zed, .. } = set_up_kite(["/ ann"])
    eve = sign_up("eve")
    expect create_project(bob, "o").status() == 201
    expect send_table(bob, ["/ lea"], "o").status() == 200
    for _ in 0..2 { _ = propose(zed, "a", "o") }
    expect post(lea, "approvals", `{"seen":1}`, project: "o").status() == 201

    posted = count_accepted(2_000, _ => propose(eve, numbered_files(100)))
    expect send_table(lea, numbered_rows(100)).status() == 200
    wait(1m)
    expect lea.get("/projects/kite/proposals/{posted}").int_at("reviewers.size") == 100

    expect post(lea, "objections", `{"text":"Hm."}`, project: "o").status() == 201
    expect post(lea, "approvals", `{"seen":1}`, number: 2, project: "o").status() == 201
    expect post(lea, "close", `{"text":"Hm."}`).status() == 201
    expect post(zed, "merge", `{"text":"Hm."}`, project: "o").text_at("error") == "not_ready"
    expect send_table(lea, ["/ ann"]).status() == 200
  })
}

test "a lead can't add entries without end by changing the table, and only her tables are refused" {
  set_time_limit(5m)
  with_server(() => {
    Team { lea, ann, bob, zed, .. } = set_up_kite(["/ ann"])
    (names, reviewers) = (["ann", "bob"], [ann, bob])
    for _ in 0..1_000 { _ = propose(zed, "a") }

    tables = count_accepted(999, count => {
      reply = send_table(lea, ["/ {names[(count + 1) % 2]}"])
      wait(1m)
      reply
    })

    // Each table that was accepted has still reached the last proposal.
    expect 45 <= tables < 999
    expect zed.get("/projects/kite/proposals/1000").int_at("last_entry") == 1 + tables
    expect lea.get("/projects/kite").text_at("owners.0.maintainers.0") == names[tables % 2]

    for client in [lea, zed] {
      expect post(client, "comments", `{"text":"Hm."}`).status() == 201
    }

    approve(reviewers[tables % 2], seen: 1 + tables)
    expect send_table(lea, ["/ ann bob"]).status() == 200  // This moves no file.
    wait(24h)
    expect send_table(lea, ["/ cyd"]).status() == 200
  })
}
