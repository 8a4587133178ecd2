// A scene runs the real server on a simulated network, disk and clock, which starts on 2027-03-01.
// These are about starting it, or about all of its routes. Each feature's are in scenes/.
import server/access_test { Customer }
import server/request_search
import server/scenarios { anonymous, checkpoint, kill, start }
import ./scenes/requests { appoint, correct, log_in, mark, post, sign_up }

with scenarios

// Starts a new lab, whose only member is its head.
pub fn with_server(head: Str = "head", scene: fn()) {
  scenarios.run(main, settings: ["HEAD_NAME={head}", "HEAD_PASSWORD={head} password"], scene)
}

test "a lab that everyone has left still restarts, and a new head finds its posts" {
  with_server(() => {
    head = log_in("head")
    id = post(head, "Graphs")
    expect head.delete("/me").status() == 204

    since = checkpoint()
    kill()
    start([])
    expect anonymous().get("/healthz").status() == 200 and since.was_logged("has no members")

    // The old password doesn't bring back a head who has left.
    expect anonymous().post("/login", `{"name":"head","password":"head password"}`).status() == 401
    expect appoint("next").get("/posts/{id}").text_at("title") == "Graphs"
  })
}

test "a new lab doesn't start without a head" {
  scenarios.run(main, autostart: false, () => {
    refusal = scenarios.run_command("")
    expect refusal.exit_code == 1 and refusal.stderr.contains("set HEAD_NAME and HEAD_PASSWORD")
  })
}

// The lab shares its posts, so each member is a customer only for their own marks and counts.
fn set_up_customer(name: Str) -> Customer {
  (member, head) = (sign_up(name), log_in("head"))
  id = post(member, "Graphs", ["Ada"], mentions: [name])
  expect mark(member, id, "useful") == 204
  expect correct(member, "word/graphs", 2, 1).status() == 200
  expect head.put("/posts/{id}/required", "").status() == 204
  Customer {
    people: [member],
    staff: [head],
    staff_only: ["POST /invitations", "/posts/:id/required", "DELETE /members/:name"],
  }
}

test "each route refuses strangers, and the head's refuse other members" {
  set_time_limit(5m)
  access_test.run(with_server, set_up_customer, [:shared("/*")])
}

test "no sequence of requests breaks a rule, panics or gets a 500" (seed: request_search.Seed) {
  request_search.run(with_server, seed, set_up_customer)
}
