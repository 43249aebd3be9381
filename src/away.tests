import server/scenarios { anonymous, kill, start, wait }
import ./scenes { set_away, set_up_team, Team, with_server }

with scenarios

test "going away is shown, outlasts a restart, and leaves a turn as it was" {
  with_server(() => {
    Team { ann, bob, zed, .. } = set_up_team()
    since = ann.get("/inbox").text_at("items.0.since")
    wait(1h)
    set_away(ann, true)
    kill()
    start([])
    wait(1h)

    expect ann.get("/away").body == `{"away":true}` and bob.get("/away").body == `{"away":false}`
    inbox = ann.get("/inbox")
    expect inbox.text_at("items.0.since") == since and inbox.int_at("items.0.last_entry") == 1
    expect inbox.int_at("items.0.total_seconds") / 60 == 120

    shown = zed.get("/projects/kite/proposals/1")
    expect shown.json_at("reviewers.0")
      == `{"name":"ann","away":true,"approved":false,"files":["net/a.c"]}`
    expect shown.json_at("reviewers.1.away") == "false"
    listed = zed.get("/projects/kite/proposals")
    expect listed.json_at("proposals.0.waiting_on") == `["ann","cyd"]`
    expect listed.json_at("proposals.0.waiting_on_away") == `["ann"]`

    set_away(ann, false)
    expect ann.get("/away").body == `{"away":false}`
    expect zed.get("/projects/kite/proposals").json_at("proposals.0.waiting_on_away") == "[]"
  })
}

test "a person who is signed in says true or false, as often as they like" {
  with_server(() => {
    ann = scenes.sign_up("ann")
    for is_away in [false, true, true] { set_away(ann, is_away) }
    for body in [`{}`, `{"away":null}`, `{"away":"no"}`] {
      expect ann.put("/away", body).status() == 400
    }

    expect anonymous().put("/away", `{"away":false}`).status() == 401
    expect anonymous().get("/away").status() == 401
    expect ann.get("/away").body == `{"away":true}`
  })
}
