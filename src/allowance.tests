import json
import server/scenarios { Reply }
import ./scenes { Kite, post, propose, set_up_kite, with_server }

// Returns a megabyte of paths.
fn long_paths(folder: Int) -> List<Text> {
  List.filled_by(1_000, i => "{folder}/{i}".pad_end(1_000, 'a'))
}

// Sends requests until one is refused by a quota, and returns how many were accepted.
fn count_accepted(most: Int, send: fn(Int) -> Reply) -> Int {
  for count in 0..most {
    reply = send(count)
    if reply.status() >= 300 {
      expect reply.status() == 409 and reply.contains("too much")
      return count
    }
  }

  most
}

fn revision(count: Int) -> Text {
  json.object().put("removed", long_paths(count)).put("changed", long_paths(count + 1)).finish()
}

test "one person can't store more than 50 MB in a day" with scenarios {
  set_time_limit(5m)
  with_server(() => {
    Kite { lea, zed, .. } = set_up_kite()
    _ = propose(zed, long_paths(0).join(" "))
    expect 20 <= count_accepted(26, count => post(zed, "revisions", revision(count))) <= 25
    expect post(lea, "close", `{}`).status() == 201
  })
}
