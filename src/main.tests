// These tests run the real server on a simulated network, disk and clock.
import server/access_test { Customer }
import server/request_search
import server/scenarios { anonymous, kill, start }
import ./scenes { log_in, sign_up }

fn with_server(scene: fn()) { scenarios.run(main, scene) }

test "a project's name is taken once, and stays taken after a crash" with scenarios {
  with_server(() => {
    (lea, bo) = (sign_up("lea"), sign_up("bo"))
    expect anonymous().post("/projects", `{"name":"kite"}`).status() == 401
    expect lea.post("/projects", `{"name":"a/b"}`).status() == 400
    expect lea.post("/projects", `{"name":"kite"}`).text_at("lead") == "lea"

    kill()
    start([])
    expect bo.post("/projects", `{"name":"kite"}`).status() == 409
  })
}

fn set_up_customer(name: Str) -> Customer {
  (lead, spare) = (sign_up(name), log_in(name))
  _ = lead.post("/projects", `{"name":"NAME"}`.replace("NAME", name))
  Customer { people: [lead], leavers: [(spare, spare.new_request("POST", "/logout", ""))] }
}

test "each route keeps customers apart" with scenarios {
  set_time_limit(5m)
  access_test.run(with_server, set_up_customer)
}

test "no sequence of requests breaks a rule" (seed: request_search.Seed) with scenarios {
  request_search.run(with_server, seed, set_up_customer)
}
