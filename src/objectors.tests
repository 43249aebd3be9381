// An author can't shed a reviewer who objects by taking a file out and adding it again.
import server/scenarios { kill, start, wait }
import ./scenes {
  approve, duties, inbox_size, object, post, propose, reviewers, revise, set_owners, set_up_kite,
  Team, with_server,
}

with scenarios

// Zed proposes these files. Ann has those in net/, but Bob would now be the first choice for them.
fn set_up(files: Str = "ui/b.c net/a.c") -> Team {
  team = set_up_kite()
  set_owners(team.lea, ["net/ ann", "doc/ ann", "ui/ bob"])
  expect propose(team.zed, files).status() == 201
  set_owners(team.lea, ["net/ bob ann", "doc/ ann", "ui/ bob"])
  team
}

test "a file that's removed and added again goes back to the one who objected" {
  with_server(() => {
    Team { ann, bob, zed, .. } = set_up()
    object(ann)
    revise(zed, remove: "net/a.c")
    expect inbox_size(ann) == 0

    revise(zed, add: "net/a.c")
    expect reviewers(zed) == "bob: ui/b.c, ann: net/a.c"
    inbox = ann.get("/inbox")
    expect inbox.text_at("items.0.task") == "review" and inbox.int_at("items.0.comment.entry") == 4

    approve(bob, seen: 4)
    expect post(zed, "merge", `{}`).text_at("error") == "not_ready"
    expect post(ann, "approvals", `{"seen":3}`).text_at("error") == "files_changed"
    approve(ann, seen: 5)
    expect post(zed, "merge", `{}`).text_at("status") == "merged"
  })
}

test "a file that's renamed, in one revision or two, stays with the one who objected" {
  revisions = each<List<(Str, Str)>>([("net/a2.c", "net/a.c")], [("net/a2.c", ""), ("", "net/a.c")])
  with_server(() => {
    Team { ann, zed, .. } = set_up()
    object(ann)
    for (add, remove) in revisions { revise(zed, add, remove) }
    expect reviewers(zed) == "bob: ui/b.c, ann: net/a2.c"
  })
}

test "an objector comes back after an answer and a restart, with their earlier time" {
  with_server(() => {
    Team { ann, bob, zed, .. } = set_up()
    approve(bob, seen: 1)
    wait(1h)
    object(ann)
    wait(2h)
    expect post(zed, "answers", `{"entry":3,"text":"It doesn't."}`).status() == 201
    wait(4h)
    revise(zed, remove: "net/a.c")
    kill()
    start([])
    wait(8h)
    revise(zed, add: "net/a.c")
    wait(16h)

    expect reviewers(zed) == "bob approved: ui/b.c, ann: net/a.c"
    expect duties(zed) == "ann review 6"
    expect ann.get("/inbox").int_at("items.0.total_seconds") / 60 == (1 + 4 + 16) * 60
  })
}

test "an objector gets a new file even if it costs their approval" {
  with_server(() => {
    Team { ann, zed, .. } = set_up("ui/b.c net/a.c doc/c.md")
    object(ann)
    revise(zed, remove: "net/a.c")
    approve(ann, seen: 3)
    revise(zed, add: "net/a.c")
    expect reviewers(zed) == "bob: ui/b.c, ann: doc/c.md net/a.c"
  })
}

test "an objector who has no file comes first, not counting what the revision adds or removes" {
  revisions =
    each<List<(Str, Str)>>([("", "net/a.c"), ("net/a.c", "")], [("net/b.c net/c.c", "net/a.c")])
  with_server(() => {
    Team { ann, bob, zed, .. } = set_up()
    object(bob)
    object(ann)
    for (add, remove) in revisions { revise(zed, add, remove) }
    expect reviewers(zed) == "bob: ui/b.c, ann: {revisions[revisions.size - 1].0}"
    expect duties(zed) == "zed address_objection 2, ann review {3 + revisions.size}"
  })
}

test "among objectors who both have a file, the first to object gets a new one" {
  with_server(() => {
    Team { ann, bob, zed, .. } = set_up()
    object(bob)
    object(ann)
    revise(zed, add: "net/c.c")
    expect reviewers(zed) == "bob: ui/b.c net/c.c, ann: net/a.c"
    expect duties(zed) == "zed address_objection 3, bob review 4"
  })
}

test "an objector gets no file that the table doesn't let them review" {
  with_server(() => {
    Team { lea, ann, zed, .. } = set_up()
    object(ann)
    revise(zed, remove: "net/a.c")
    set_owners(lea, ["net/ bob", "doc/ ann", "ui/ bob"])
    revise(zed, add: "net/a.c")
    expect reviewers(zed) == "bob: ui/b.c net/a.c"
  })
}

test "an objection to another proposal doesn't count" {
  with_server(() => {
    Team { ann, zed, .. } = set_up()
    _ = propose(zed, "doc/c.md")
    expect post(ann, "objections", `{"text":"No."}`, number: 2).status() == 201
    revise(zed, remove: "net/a.c")
    revise(zed, add: "net/a.c")
    expect reviewers(zed) == "bob: ui/b.c net/a.c"
  })
}

test "a file that a new table moves doesn't prefer an objector" {
  with_server(() => {
    Team { lea, ann, zed, .. } = set_up()
    object(ann)
    for net in ["lea", "ann bob"] {
      set_owners(lea, ["net/ {net}", "doc/ ann", "ui/ bob"])
      wait(5s)
    }

    expect reviewers(zed) == "bob: ui/b.c net/a.c"
  })
}
