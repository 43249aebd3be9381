import json
import tasks
import server/scenarios { kill, Reply, start, TestClient, wait }
import ./scenes {
  approve, duties, inbox_size, object, post, propose, reviewers, revise, set_away, set_owners,
  set_up_kite, set_up_shared_net, Team, with_server,
}

with scenarios

fn hand_over(sender: TestClient, from: Str, to: Str) -> Reply {
  post(sender, "handovers", json.object().put("from", from).put("to", to).finish())
}

fn refusal(reply: Reply) -> Text { "{reply.status()} {reply.text_at("error")}" }

fn ask(asker: TestClient, to: Str) {
  expect post(asker, "questions", json.object().put("to", to).put("text", "Why?").finish()).status()
    == 201
}

fn since(client: TestClient) -> Text { client.get("/inbox").text_at("items.0.since") }

fn entry_field(client: TestClient, entry: Int, field: Str) -> Text {
  client.get("/projects/kite/proposals/1/entries").text_at("entries.{entry - 1}.{field}")
}

test "a maintainer takes over from one who is away, and each keeps their own time" {
  with_server(() => {
    Team { lea, ann, bob, cyd, zed } = set_up_shared_net()
    wait(1h)
    expect refusal(hand_over(bob, "ann", "bob")) == "403 not_yours_to_hand_over"
    set_away(ann, true)
    expect refusal(hand_over(zed, "ann", "bob")) == "403 not_yours_to_hand_over"
    reply = hand_over(bob, "ann", "bob")
    expect reply.status() == 201
    expect reply.body == `{"entry":2,"status":"open","waiting_on":["bob","cyd"]}`
    expect reviewers(zed) == "bob: net/a.c, cyd: ui/b.c"

    inbox = bob.get("/inbox")
    expect inbox.text_at("items.0.task") == "review" and inbox.int_at("items.0.comment.entry") == 2
    expect inbox.int_at("items.0.total_seconds") == 0
    wait(2h)
    shown = zed.get("/projects/kite/proposals/1")
    expect shown.text_at("times.2.name") == "ann"
      and shown.int_at("times.2.total_seconds") / 60 == 60

    expect refusal(post(bob, "approvals", `{"seen":1}`)) == "409 files_changed"
    approve(bob, seen: 2)
    approve(cyd, seen: 1)
    expect post(zed, "merge", `{}`).text_at("status") == "merged"
    expect refusal(hand_over(lea, "bob", "cyd")) == "409 finished"
  })
}

test "an objection passes to the one who takes over, and stays open until it's settled" {
  is_answered = each(true, false)
  with_server(() => {
    Team { ann, bob, cyd, zed, .. } = set_up_shared_net()
    approve(cyd, seen: 1)
    object(ann)
    wait(1h)
    expect hand_over(ann, "ann", "bob").json_at("waiting_on") == `["zed"]`
    kill()
    start([])
    expect reviewers(zed) == "bob: net/a.c, cyd approved: ui/b.c"
    expect duties(zed) == "zed address_objection 3"
    expect since(zed) == entry_field(zed, 3, "at") and entry_field(zed, 3, "by") == "ann"

    answer = `{"entry":3,"text":"It doesn't."}`
    expect refusal(post(ann, "answers", answer)) == "403 not_yours_to_answer"
    expect refusal(post(zed, "merge", `{}`)) == "409 not_ready"
    if is_answered {
      expect post(zed, "answers", answer).status() == 201
      expect duties(zed) == "bob review 5"
        and bob.get("/inbox").int_at("items.0.comment.entry") == 5
    } else {
      approve(bob, seen: 4)
      expect post(zed, "merge", `{}`).text_at("status") == "merged"
    }
  })
}

test "a question passes to the one who takes over, unless it's between the two" {
  with_server(() => {
    Team { lea, ann, cyd, zed, .. } = set_up_shared_net()
    wait(1h)
    ask(zed, "ann")
    ask(ann, "cyd")
    approve(cyd, seen: 3)
    expect hand_over(lea, "ann", "cyd").int_at("entry") == 5
    expect reviewers(zed) == "cyd: net/a.c ui/b.c"
    expect duties(zed) == "cyd answer_question 2, cyd review 5"
    expect since(cyd) == entry_field(zed, 1, "at")
  })
}

test "a reviewer who keeps a file keeps their approval" {
  with_server(() => {
    Team { ann, bob, cyd, zed, .. } = set_up_shared_net("net/a.c ui/b.c doc/c.md")
    approve(ann, seen: 1)
    expect hand_over(ann, "ann", "bob").int_at("entry") == 3
    for to in ["bob", "zed", "ann"] {
      expect refusal(hand_over(ann, "ann", to)) == "409 nothing_to_hand_over"
    }

    set_away(cyd, true)
    expect refusal(hand_over(bob, "bob", "cyd")) == "409 away"
    expect reviewers(zed) == "bob: net/a.c, cyd: ui/b.c, ann approved: doc/c.md"
    expect zed.get("/projects/kite/proposals/1").int_at("last_entry") == 3
  })
}

test "whoever takes over from an objector becomes one, and the other stays one" {
  with_server(() => {
    Team { lea, ann, bob, zed, .. } = set_up_shared_net()
    object(ann)
    set_away(ann, true)
    revise(zed, add: "net/c.c")
    expect reviewers(zed) == "ann: net/a.c net/c.c, cyd: ui/b.c"
    expect hand_over(bob, "ann", "bob").int_at("entry") == 4
    expect reviewers(zed) == "bob: net/a.c net/c.c, cyd: ui/b.c"

    revise(zed, add: "net/d.c")
    set_away(ann, false)
    revise(zed, add: "net/e.c")
    expect reviewers(zed) == "bob: net/a.c net/c.c net/d.c net/e.c, cyd: ui/b.c"

    set_owners(lea, ["net/ bob", "ui/ cyd ann"])
    revise(zed, add: "ui/f.c", naming: "cyd")
    expect reviewers(zed).ends_with("cyd: ui/b.c, ann: ui/f.c")
  })
}

test "a reviewer who keeps a file keeps their objection" {
  with_server(() => {
    Team { ann, bob, cyd, zed, .. } = set_up_shared_net("net/a.c ui/b.c doc/c.md")
    object(ann)
    expect hand_over(ann, "ann", "bob").int_at("entry") == 3
    inbox = bob.get("/inbox")
    expect inbox.text_at("items.0.task") == "review" and inbox.int_at("items.0.comment.entry") == 3

    approve(bob, seen: 3)
    approve(cyd, seen: 3)
    expect refusal(post(zed, "merge", `{}`)) == "409 not_ready"
    expect duties(zed) == "zed address_objection 2"
  })
}

test "a handover names two real people, and its entry is by its sender" {
  with_server(() => {
    Team { lea, zed, .. } = set_up_shared_net()
    for (from, to, field) in [("nobody", "bob", "from"), ("ann", "nobody", "to")] {
      reply = hand_over(zed, from, to)
      expect reply.status() == 400 and reply.text_at("field") == field
    }

    expect post(lea, "handovers", `{"from":"ANN","to":"bob","text":"Thanks."}`).status() == 201
    expect ["kind", "by", "from", "to", "text"].map(field => entry_field(zed, 2, field)).join(" ")
      == "handover lea ann bob Thanks."
  })
}

test "of two who race to take over, just one gets the files and the objection" {
  with_server(() => {
    Team { ann, bob, cyd, zed, .. } = set_up_shared_net("net/a.c")
    object(ann)
    set_away(ann, true)
    takers = [(bob, "bob"), (cyd, "cyd")]
    statuses = simulate(only: [], () => {
      tasks.map_index(2, i => hand_over(takers[i].0, "ann", takers[i].1).status())
    })

    expect statuses.sorted() == [201, 409]
    winner = statuses.find(201) else panic("one of them won")
    expect reviewers(zed) == "{takers[winner].1}: net/a.c"
    expect duties(zed) == "zed address_objection 2"
  })
}

// Bob has objected to net/a in entry 2, and handed it over to Ann in entry 3.
fn set_up_objectors_handover() -> Team {
  team = set_up_kite(["net/ ann bob", "doc/ cyd bob"])
  expect propose(team.zed, "net/a", naming: "bob").status() == 201
  object(team.bob)
  expect hand_over(team.bob, "bob", "ann").int_at("entry") == 3
  team
}

test "a rename doesn't undo an objector's handover, even if it asks for him" {
  naming = each<Str?>(none, "bob")
  with_server(() => {
    Team { ann, bob, zed, .. } = set_up_objectors_handover()
    object(ann)
    kill()
    start([])

    revise(zed, add: "net/b", remove: "net/a", naming)
    expect reviewers(zed) == "ann: net/b"
    inbox = ann.get("/inbox")
    expect inbox.text_at("items.0.task") == "review" and inbox.int_at("items.0.comment.entry") == 5
    expect inbox_size(bob) == 0
    expect refusal(post(zed, "merge", `{}`)) == "409 not_ready"
  })
}

test "an objector who handed over is the last of the objectors, until he has a file again" {
  with_server(() => {
    Team { ann, zed, .. } = set_up_objectors_handover()
    set_away(ann, true)
    revise(zed, add: "net/b doc/c")
    expect reviewers(zed) == "ann: net/a net/b, bob: doc/c"
    revise(zed, add: "net/d")
    expect reviewers(zed) == "ann: net/a net/b, bob: doc/c net/d"
  })
}

test "an objector who handed over has his old place once a table gives him a file" {
  with_server(() => {
    Team { lea, bob, zed, .. } = set_up_kite(["net/ ann bob", "ui/ cyd"])
    _ = propose(zed, "net/a ui/b", naming: "bob")
    object(bob)
    expect hand_over(bob, "bob", "ann").int_at("entry") == 3
    set_owners(lea, ["net/ ann bob", "ui/ bob"])
    wait(5s)
    expect entry_field(zed, 4, "kind") == "reassignment"

    revise(zed, add: "net/c")
    expect reviewers(zed) == "ann: net/a, bob: ui/b net/c"
  })
}

test "among objectors who have all handed over, the usual order holds" {
  (naming, expected) = each<(Str?, Str)>((none, "bob"), ("ann", "ann"))
  with_server(() => {
    Team { lea, ann, zed, .. } = set_up_objectors_handover()
    set_owners(lea, ["net/ ann cyd", "doc/ lea ann bob"])
    expect hand_over(ann, "ann", "cyd").status() == 201
    revise(zed, add: "doc/c", naming: naming)
    expect reviewers(zed) == "cyd: net/a, {expected}: doc/c"
  })
}
