import server/scenarios { anonymous, kill, start, wait }
import ./scenes {
  approve, duties, object, propose, reviewers, revise, set_away, set_owners, set_up_shared_net,
  sign_up, Team, with_server,
}

with scenarios

test "going away is shown, outlasts a restart, and leaves a turn as it was" {
  with_server(() => {
    Team { ann, bob, zed, .. } = set_up_shared_net()
    since = ann.get("/inbox").text_at("items.0.since")
    wait(1h)
    set_away(ann, true)
    kill()
    start([])
    wait(1h)

    expect ann.get("/away").body == `{"away":true}` and bob.get("/away").body == `{"away":false}`
    inbox = ann.get("/inbox")
    expect inbox.text_at("items.0.since") == since and inbox.int_at("items.0.last_entry") == 1
    expect inbox.int_at("items.0.total_seconds") / 60 == 120

    shown = zed.get("/projects/kite/proposals/1")
    expect shown.json_at("reviewers.0")
      == `{"name":"ann","away":true,"approved":false,"files":["net/a.c"]}`
    expect shown.json_at("reviewers.1.away") == "false"
    listed = zed.get("/projects/kite/proposals")
    expect listed.json_at("proposals.0.waiting_on") == `["ann","cyd"]`
    expect listed.json_at("proposals.0.waiting_on_away") == `["ann"]`

    set_away(ann, false)
    expect ann.get("/away").body == `{"away":false}`
    expect zed.get("/projects/kite/proposals").json_at("proposals.0.waiting_on_away") == "[]"
  })
}

test "a person who is signed in says true or false, as often as they like" {
  with_server(() => {
    ann = sign_up("ann")
    for is_away in [false, true, true] { set_away(ann, is_away) }
    for body in [`{}`, `{"away":null}`, `{"away":"no"}`] {
      expect ann.put("/away", body).status() == 400
    }

    expect anonymous().put("/away", `{"away":false}`).status() == 401
    expect anonymous().get("/away").status() == 401
    expect ann.get("/away").body == `{"away":true}`
  })
}

test "a revision or a proposal passes over those who are away, unless there's nobody else" {
  with_server(() => {
    Team { ann, cyd, zed, .. } = set_up_shared_net()
    set_away(ann, true)
    revise(zed, add: "net/c.c doc/d.md")
    expect reviewers(zed) == "ann: net/a.c doc/d.md, cyd: ui/b.c net/c.c"

    set_away(cyd, true)
    _ = propose(zed, "net/e.c doc/f.md")
    expect reviewers(zed, number: 2) == "bob: net/e.c, ann: doc/f.md"

    set_away(ann, false)
    _ = propose(zed, "net/e.c doc/f.md")
    expect reviewers(zed, number: 3) == "ann: net/e.c doc/f.md"
  })
}

test "a new table passes over a reviewer who is away, and they can still approve" {
  with_server(() => {
    Team { lea, cyd, zed, .. } = set_up_shared_net()
    set_away(cyd, true)
    set_owners(lea, ["net/ cyd bob", "doc/ ann", "ui/ cyd"])
    wait(5s)
    expect duties(zed) == "cyd review 1, bob review 2"

    approve(cyd, seen: 1)
    expect reviewers(zed) == "cyd approved: ui/b.c, bob: net/a.c"
  })
}

test "an objector who is away gives way only to an objector who is present" {
  with_server(() => {
    Team { ann, cyd, zed, .. } = set_up_shared_net()
    object(ann)
    set_away(ann, true)
    revise(zed, add: "net/c.c")
    expect reviewers(zed) == "ann: net/a.c net/c.c, cyd: ui/b.c"

    object(cyd)
    revise(zed, add: "net/d.c", remove: "net/a.c net/c.c")
    expect reviewers(zed) == "cyd: ui/b.c net/d.c"
  })
}
