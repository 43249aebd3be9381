import tasks
import server/scenarios { kill, start, TestClient }
import ./scenes { post, propose, set_up_kite, Team, under_key, with_server }

with scenarios

// Makes a move on the first proposal, and returns those whom it's then waiting on.
fn turn_after(client: TestClient, route: Str, body: Str) -> Text {
  post(client, route, body).json_at("waiting_on")
}

test "the turn passes back and forth until the proposal is merged" {
  with_server(() => {
    Team { lea, ann, bob, zed, .. } = set_up_kite()
    _ = propose(zed, "net/a ui/a")
    expect turn_after(bob, "approvals", `{"seen":1}`) == `["ann"]`
    expect turn_after(ann, "questions", `{"to":"zed","text":"Why?"}`) == `["zed"]`
    expect turn_after(lea, "comments", `{"text":"+1"}`) == `["zed"]`
    expect turn_after(zed, "answers", `{"entry":3,"text":"Speed."}`) == `["ann"]`
    expect turn_after(ann, "objections", `{"text":"It leaks."}`) == `["zed"]`

    kill()
    start([])
    expect turn_after(zed, "revisions", `{"changed":["net/a"]}`) == `["ann"]`
    expect turn_after(ann, "approvals", `{"seen":7}`) == `["zed"]`
    expect post(zed, "merge", `{}`).body == `{"entry":9,"status":"merged","waiting_on":[]}`
    expect zed.get("/projects/kite/proposals?status=merged").int_at("proposals.size") == 1
  })
}

test "a refused move says why, and adds no entry" {
  with_server(() => {
    Team { lea, ann, bob, zed, .. } = set_up_kite()
    expect post(zed, "comments", `{"text":"Hello"}`).status() == 404
    _ = propose(zed, "net/a")
    expect post(bob, "approvals", `{"seen":1}`).status() == 403
    expect post(bob, "close", `{}`).text_at("error") == "bystander"
    expect post(zed, "merge", `{}`).text_at("error") == "not_ready"
    expect post(ann, "questions", `{"to":"nobody","text":"Why?"}`).text_at("field") == "to"
    expect post(ann, "comments", `{"text":" "}`).status() == 400
    expect post(lea, "close", `{}`).int_at("entry") == 2
    expect post(ann, "approvals", `{"seen":2}`).status() == 409
    expect post(bob, "comments", `{"text":"A pity."}`).status() == 201
  })
}

test "a revision that races with an approval or a merge is never let through unseen" {
  with_server(() => {
    Team { ann, zed, .. } = set_up_kite()
    _ = propose(zed, "net/a")
    moves = [
      (ann, "approvals", `{"seen":1}`),
      (zed, "revisions", `{"changed":["net/a"]}`),
      (zed, "merge", `{}`),
    ]
    [_, revised, merged] = simulate(only: [], () => {
      tasks.map_index(3, i => post(moves[i].0, moves[i].1, moves[i].2).status())
    }) else panic("there are three moves")

    expect (revised, merged) == (201, 409) or (revised, merged) == (409, 201)
    expect zed.get("/projects/kite/proposals/1").json_at("reviewers.0.approved")
      == "{merged == 201}"
  })
}

test "whatever fails, an acknowledged objection is kept and a retry doesn't add it twice" {
  with_server(() => {
    Team { ann, bob, zed, .. } = set_up_kite()
    _ = propose(zed, "net/a ui/a")
    reviewers = [ann, bob].map(client => under_key(client, 1))
    replies =
      simulate(() => tasks.map_index(2, i => post(reviewers[i], "objections", `{"text":"No."}`)))

    saved = zed.get("/projects/kite/proposals/1")
    for reply in replies {
      if reply.end is :status(201) {
        expect saved.contains(`"task":"address_objection","entry":` + reply.json_at("entry"))
      }
    }

    for reviewer in reviewers {
      expect post(reviewer, "objections", `{"text":"No."}`).status() == 201
    }

    expect zed.get("/projects/kite/proposals/1").int_at("last_entry") == 3
  })
}
