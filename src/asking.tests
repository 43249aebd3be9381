// An author can ask for a reviewer by name.
import json { Json }
import server/scenarios { kill, start, TestClient, wait }
import ./scenes {
  approve, duties, object, post, propose, reviewers, revise, set_away, set_owners, set_up_kite,
  Team, with_server,
}

with scenarios

fn set_up() -> Team { set_up_kite(["net/ ann bob", "ui/ cyd bob", "doc/ ann"]) }

data Entry { entry: Int, reviewer: Text? }
Entry is Json { null_is_none = false }
data Discussion is Json { entries: List<Entry> }

// Lists the entries that have the field `reviewer`.
fn names_asked_for(client: TestClient, number: Int = 1) -> Text {
  json.decode<Discussion>(client.get("/projects/kite/proposals/{number}/entries").body).entries
    .filter_map(it => it.reviewer.map(name => "{it.entry} {name}"))
    .join(", ")
}

test "one who's asked for gets each proposal however busy they are, and its entry shows them" {
  with_server(() => {
    zed = set_up().zed
    for _ in 1..=3 { _ = propose(zed, "net/a.c", naming: "bob") }
    _ = propose(zed, "net/a.c")

    kill()
    start([])
    for number in 1..=3 {
      expect reviewers(zed, number) == "bob: net/a.c" and names_asked_for(zed, number) == "1 bob"
    }

    expect reviewers(zed, 4) == "ann: net/a.c" and names_asked_for(zed, 4) == ""
  })
}

test "asking for someone may add a reviewer" {
  with_server(() => {
    zed = set_up().zed
    _ = propose(zed, "net/a.c doc/c.md", naming: "bob")
    expect reviewers(zed) == "bob: net/a.c, ann: doc/c.md"
  })
}

test "asking for someone who may review nothing has no effect, but an unknown name is refused" {
  with_server(() => {
    zed = set_up().zed
    _ = propose(zed, "net/a.c ui/b.c", naming: "lea")
    expect reviewers(zed) == "bob: net/a.c ui/b.c" and names_asked_for(zed) == "1 lea"
    _ = propose(zed, "net/a.c ui/b.c", naming: "zed")
    expect reviewers(zed, 2) == "bob: net/a.c ui/b.c" and names_asked_for(zed, 2) == "1 zed"

    for name in ["nobody", ""] {
      refusal = propose(zed, "net/a.c ui/b.c", naming: name)
      expect refusal.status() == 400 and refusal.contains("is nobody's name")
    }

    expect zed.get("/projects/kite/proposals").int_at("proposals.size") == 2
  })
}

test "one who's asked for while away gets no file, then or later" {
  with_server(() => {
    Team { bob, zed, .. } = set_up()
    set_away(bob, true)
    _ = propose(zed, "net/a.c", naming: "bob")
    expect reviewers(zed) == "ann: net/a.c"

    set_away(bob, false)
    revise(zed, add: "net/d.c")
    expect reviewers(zed) == "ann: net/a.c net/d.c" and names_asked_for(zed) == "1 bob"
  })
}

test "a revision's new file goes to the one it asks for, and the others keep theirs" {
  with_server(() => {
    Team { ann, bob, zed, .. } = set_up()
    _ = propose(zed, "net/a.c")
    approve(ann, seen: 1)
    revise(zed, add: "net/d.c", naming: "bob")
    expect reviewers(zed) == "ann approved: net/a.c, bob: net/d.c"
    inbox = bob.get("/inbox")
    expect inbox.text_at("items.0.task") == "review" and inbox.int_at("items.0.comment.entry") == 3

    approve(bob, seen: 3)
    expect post(zed, "merge", `{}`).text_at("status") == "merged"
    expect names_asked_for(zed) == "3 bob"
  })
}

test "asking for someone moves no file that's edited, and isn't a revision by itself" {
  with_server(() => {
    zed = set_up().zed
    _ = propose(zed, "net/a.c")
    revise(zed, add: "net/a.c", naming: "bob")
    expect post(zed, "revisions", `{"reviewer":"bob"}`).text_at("error") == "nothing_changed"
    expect reviewers(zed) == "ann: net/a.c" and names_asked_for(zed) == "2 bob"
  })
}

test "being asked for counts for one request, and may cost an approval" {
  with_server(() => {
    Team { bob, zed, .. } = set_up()
    _ = propose(zed, "net/a.c doc/c.md", naming: "bob")
    approve(bob, seen: 1)
    revise(zed, add: "net/d.c")
    expect reviewers(zed) == "bob approved: net/a.c, ann: doc/c.md net/d.c"

    revise(zed, add: "net/e.c", naming: "bob")
    expect reviewers(zed) == "bob: net/a.c net/e.c, ann: doc/c.md net/d.c"
    expect post(bob, "approvals", `{"seen":3}`).text_at("error") == "files_changed"
    approve(bob, seen: 4)
  })
}

test "a revision's name is looked up as a question's is, and no other move takes one" {
  with_server(() => {
    zed = set_up().zed
    _ = propose(zed, "net/a.c")
    refusal = post(zed, "revisions", `{"changed":["net/b.c"],"reviewer":"nobody"}`)
    expect refusal.status() == 400 and refusal.contains("is nobody's name")
    expect post(zed, "comments", `{"text":"Hello","reviewer":"bob"}`).status() == 400

    expect post(zed, "revisions", `{"changed":["net/c.c"],"reviewer":null}`).status() == 201
    revise(zed, add: "net/d.c", naming: "BOB")
    expect reviewers(zed) == "ann: net/a.c net/c.c, bob: net/d.c"
    expect names_asked_for(zed) == "3 bob"
  })
}

test "a new table takes no notice of who was asked for" {
  with_server(() => {
    Team { lea, zed, .. } = set_up()
    _ = propose(zed, "net/a.c", naming: "cyd")
    set_owners(lea, ["net/ bob cyd", "doc/ ann", "ui/ cyd"])
    wait(5s)
    expect reviewers(zed) == "bob: net/a.c" and names_asked_for(zed) == "1 cyd"
  })
}

test "an author can't shed an objector by renaming a file and asking for someone else" {
  is_away = each(false, true)
  with_server(() => {
    Team { ann, bob, zed, .. } = set_up()
    _ = propose(zed, "net/a.c")
    object(ann)
    set_away(ann, is_away)
    revise(zed, add: "net/a2.c ui/b.c", remove: "net/a.c", naming: "bob")
    expect reviewers(zed) == "ann: net/a2.c, bob: ui/b.c" and names_asked_for(zed) == "3 bob"

    approve(bob, seen: 3)
    expect duties(zed) == "ann review 3"
  })
}

test "an objector who's asked for comes before the other objectors, unless they're away" {
  are_away = each(false, true)
  with_server(() => {
    Team { ann, bob, zed, .. } = set_up()
    _ = propose(zed, "net/a.c")
    revise(zed, add: "ui/b.c", naming: "bob")
    for reviewer in [ann, bob] {
      object(reviewer)
      set_away(reviewer, are_away)
    }

    revise(zed, add: "net/d.c", naming: "bob")
    expect reviewers(zed)
      == if are_away {
        "ann: net/a.c net/d.c, bob: ui/b.c"
      } else {
        "ann: net/a.c, bob: ui/b.c net/d.c"
      }
  })
}
