import server/scenarios { anonymous, kill, start }
import ./scenes { sign_up, with_server }

test "logging out ends just that token, even after a kill, and the health check needs none"
    with scenarios {
  with_server(() => {
    (first, second) = (sign_up("ann"), scenes.log_in("ann"))
    expect first.post("/logout", "").status() == 204

    kill()
    start([])
    expect first.get("/inbox").status() == 401 and second.get("/inbox").status() == 200
    expect anonymous().get("/healthz").status() == 200
  })
}
