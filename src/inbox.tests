import tasks
import server/scenarios { anonymous, kill, start, TestClient, wait }
import ./scenes { post, propose, send_table, set_up_kite, Team, with_server }

with scenarios

fn numbers(client: TestClient) -> List<Int> {
  inbox = client.get("/inbox")
  List.filled_by(inbox.int_at("items.size"), i => inbox.int_at("items.{i}.number"))
}

test "each person sees only what awaits them, with the oldest turn first" {
  with_server(() => {
    Team { lea, ann, bob, zed, .. } = set_up_kite()
    for files in ["net/a", "ui/a", "net/a ui/a"] {
      _ = propose(zed, files)
      wait(1m)
    }

    expect numbers(ann) == [1, 3] and numbers(bob) == [2, 3]
    expect numbers(zed).is_empty() and numbers(lea).is_empty()
    expect anonymous().get("/inbox").status() == 401

    _ = post(ann, "questions", `{"to":"zed","text":"Why?"}`)
    expect numbers(ann) == [3] and numbers(zed) == [1]
    _ = post(zed, "answers", `{"entry":2,"text":"Speed."}`)
    expect numbers(ann) == [3, 1] and numbers(zed).is_empty()

    next = ann.get("/inbox?limit=1").text_at("next")
    expect ann.get("/inbox?from={next}").int_at("items.0.number") == 1
    _ = post(zed, "close", `{}`)
    expect numbers(ann) == [3]
  })
}

test "an item has the comment responsible, and a time that a bystander's comment doesn't reset" {
  with_server(() => {
    Team { lea, ann, zed, .. } = set_up_kite()
    _ = propose(zed, "net/a")
    expect ann.get("/inbox").text_at("items.0.comment.text") == "Please look."

    wait(1h)
    _ = post(ann, "objections", `{"text":"It leaks."}`)
    _ = post(ann, "questions", `{"to":"zed","text":"Why?"}`)
    wait(2h)
    _ = post(lea, "comments", `{"text":"Any news?"}`)
    wait(3h)

    inbox = zed.get("/inbox")
    expect inbox.text_at("items.0.task") == "address_objection"
    expect inbox.text_at("items.0.comment.by") == "ann"
    expect inbox.text_at("items.0.comment.kind") == "objection"
    expect inbox.text_at("items.0.comment.text") == "It leaks."
    expect inbox.int_at("items.0.other_duties") == 1
    expect inbox.int_at("items.0.this_turn_seconds") / 60 == 5 * 60

    _ = post(zed, "answers", `{"entry":2,"text":"It's freed below."}`)
    _ = post(zed, "answers", `{"entry":3,"text":"Speed."}`)
    kill()
    wait(30m)
    start([])

    back = ann.get("/inbox")
    expect back.text_at("items.0.comment.text") == "Speed."
    expect back.int_at("items.0.this_turn_seconds") / 60 == 30
    expect back.int_at("items.0.total_seconds") / 60 == 90
  })
}

test "if the one whom I asked drops out, my item has the entry that gave me the turn back" {
  with_server(() => {
    Team { lea, ann, zed, .. } = set_up_kite()
    _ = propose(zed, "net/a ui/a")
    _ = post(ann, "questions", `{"to":"bob","text":"Is it safe?"}`)
    expect numbers(ann).is_empty()

    _ = if each(true, false) {
      post(zed, "revisions", `{"removed":["ui/a"]}`)
    } else {
      send_table(lea, ["net/ ann"])
    }

    wait(5s)
    expect ann.get("/inbox").int_at("items.0.comment.entry") == 3
  })
}

test "the pages of a list have each proposal once, even if their turns began together" {
  limit = each(1, 5, 12)
  with_server(() => {
    Team { ann, zed, .. } = set_up_kite()
    _ = tasks.map_index(12, _ => propose(zed, "net/a ui/a").status())

    var seen = List<Int>(), starts = Set<Text>(), from = ""
    loop {
      page = ann.get("/inbox?limit={limit}&from={from}")
      for at in 0..page.int_at("items.size") {
        seen.push(page.int_at("items.{at}.number"))
        starts.add(page.text_at("items.{at}.since"))
      }

      if page.json_at("next") == "null" { break }
      from = page.text_at("next")
    }

    expect starts.size < 12
    expect seen == List.filled_by(12, i => i + 1)
  })
}
