import server/scenarios
import ./scenes { approve, post, propose, set_up_kite, Team, under_key, with_server }

with scenarios

test "a repeat gets the first reply, unless that was too long to keep, and posts nothing" {
  with_server(() => {
    zed = set_up_kite(["/ ann"]).zed
    small = under_key(zed, 1)
    (first, repeat) = (propose(small, "a"), propose(small, "a"))
    expect first.status() == 201 and repeat.status() == 201 and repeat.body == first.body

    large = under_key(zed, 2)
    files = List.filled_by(1_000, i => i.zero_pad(4) + `"`.repeat(1_020)).join(" ")
    reply = propose(large, files)
    expect reply.status() == 201 and reply.body.size > 1 << 20
    refusal = propose(large, files)
    expect refusal.status() == 409 and refusal.text_at("error") == "already_done"

    list = zed.get("/projects/kite/proposals")
    expect list.int_at("proposals.size") == 2
    expect list.int_at("proposals.0.number") == 1 and list.int_at("proposals.1.number") == 2
  })
}

test "a project's list has the proposals of one status, up to 100 at a time" {
  with_server(() => {
    Team { lea, ann, zed, .. } = set_up_kite(["/ ann"])
    for _ in 0..3 { _ = propose(zed, "a") }
    approve(ann, seen: 1)
    expect post(lea, "merge", `{}`).status() == 201
    expect post(ann, "close", `{}`, number: 2).status() == 201

    lists: List<(Str, Int, Str)> = [
      ("?status=merged", 1, "[]"),
      ("?status=closed", 2, "[]"),
      ("", 3, `["ann"]`),
    ]
    for (query, number, waiting_on) in lists {
      list = zed.get("/projects/kite/proposals{query}")
      expect list.int_at("proposals.size") == 1 and list.int_at("proposals.0.number") == number
      expect list.json_at("proposals.0.waiting_on") == waiting_on
    }

    for query in ["status=all", "limit=0", "limit=101"] {
      expect zed.get("/projects/kite/proposals?{query}").status() == 400
    }

    expect zed.get("/projects/kite/proposals?limit=100").status() == 200
  })
}
