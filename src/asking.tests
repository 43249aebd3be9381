// An author can ask for a reviewer by name.
import json { Json }
import server/scenarios { kill, start, TestClient }
import ./scenes {
  owners_table, propose, reviewers, revise, set_away, sign_up_team, Team, with_server,
}

with scenarios

fn set_up() -> Team {
  team = sign_up_team()
  owners = owners_table(["net/ ann bob", "ui/ cyd bob", "doc/ ann"])
  expect team.lea.put("/projects/kite/owners", owners).status() == 200
  team
}

data Entry { entry: Int, reviewer: Text? }
Entry is Json { null_is_none = false }
data Discussion is Json { entries: List<Entry> }

// Lists the entries that have the field `reviewer`.
fn names_asked_for(client: TestClient, number: Int = 1) -> Text {
  json.decode<Discussion>(client.get("/projects/kite/proposals/{number}/entries").body).entries
    .filter_map(it => it.reviewer.map(name => "{it.entry} {name}"))
    .join(", ")
}

test "one who's asked for gets each proposal however busy they are, and its entry shows them" {
  with_server(() => {
    zed = set_up().zed
    for _ in 1..=3 { _ = propose(zed, "net/a.c", naming: "bob") }
    _ = propose(zed, "net/a.c")

    kill()
    start([])
    for number in 1..=3 {
      expect reviewers(zed, number) == "bob: net/a.c" and names_asked_for(zed, number) == "1 bob"
    }

    expect reviewers(zed, 4) == "ann: net/a.c" and names_asked_for(zed, 4) == ""
  })
}

test "asking for someone may add a reviewer" {
  with_server(() => {
    zed = set_up().zed
    _ = propose(zed, "net/a.c doc/c.md", naming: "bob")
    expect reviewers(zed) == "bob: net/a.c, ann: doc/c.md"
  })
}

test "asking for someone who may review nothing has no effect, but an unknown name is refused" {
  with_server(() => {
    zed = set_up().zed
    _ = propose(zed, "net/a.c ui/b.c", naming: "lea")
    expect reviewers(zed) == "bob: net/a.c ui/b.c" and names_asked_for(zed) == "1 lea"
    _ = propose(zed, "net/a.c ui/b.c", naming: "zed")
    expect reviewers(zed, 2) == "bob: net/a.c ui/b.c" and names_asked_for(zed, 2) == "1 zed"

    for name in ["nobody", ""] {
      refusal = propose(zed, "net/a.c ui/b.c", naming: name)
      expect refusal.status() == 400 and refusal.contains("is nobody's name")
    }

    expect zed.get("/projects/kite/proposals").int_at("proposals.size") == 2
  })
}

test "one who's asked for while away gets no file, then or later" {
  with_server(() => {
    Team { bob, zed, .. } = set_up()
    set_away(bob, true)
    _ = propose(zed, "net/a.c", naming: "bob")
    expect reviewers(zed) == "ann: net/a.c"

    set_away(bob, false)
    revise(zed, add: "net/d.c")
    expect reviewers(zed) == "ann: net/a.c net/d.c" and names_asked_for(zed) == "1 bob"
  })
}
