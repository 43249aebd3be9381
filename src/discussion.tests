import server/scenarios
import ./scenes { approve, post, propose, set_up_kite, Team, with_server }

test "anyone who's signed in can read a discussion in order" with scenarios {
  with_server(() => {
    Team { ann, bob, zed, .. } = set_up_kite()
    expect bob.get("/projects/kite/proposals/1/entries").status() == 404
    _ = propose(zed, "net/a net/b")
    _ = propose(zed, "ui/a")
    _ = post(ann, "questions", `{"to":"ZED","text":"Why?"}`)
    _ = post(zed, "answers", `{"entry":2,"text":"Speed."}`)
    _ = post(zed, "revisions", `{"removed":["net/b"]}`)
    _ = post(ann, "approvals", `{"seen":4}`)

    first = bob.get("/projects/kite/proposals/1/entries?limit=3")
    expect first.text_at("entries.0.kind") == "proposal" and not first.contains("seen")
    expect first.text_at("entries.1.by") == "ann" and first.text_at("entries.1.to") == "zed"
    expect first.int_at("entries.2.answers") == 2 and first.text_at("entries.2.text") == "Speed."

    rest = bob.get("/projects/kite/proposals/1/entries?from={first.text_at("next")}")
    expect rest.int_at("entries.size") == 2 and rest.json_at("next") == "null"
    expect rest.json_at("entries.0.removed") == `["net/b"]`
    expect rest.int_at("entries.1.entry") == 5 and rest.int_at("entries.1.seen") == 4
  })
}

test "a discussion shows whether it ended in a merge or a close" with scenarios {
  ending = each("merge", "close")
  with_server(() => {
    Team { ann, zed, .. } = set_up_kite()
    _ = propose(zed, "net/a")
    approve(ann, seen: 1)
    _ = post(zed, ending, `{}`)
    expect zed.get("/projects/kite/proposals/1/entries").text_at("entries.2.kind") == ending
  })
}
