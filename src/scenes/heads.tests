// Appointing and removing heads.
import tasks
import server/scenarios { anonymous, start, wait }
import ../main { with_server }
import ./replies { counts_in, member_names, pinned }
import ./requests { appoint, invite, join, log_in, mark, post, sign_up }

with scenarios

test "the heads are listed, and one can't remove a later one" {
  with_server(() => {
    _ = sign_up("ann")
    _ = appoint("next")
    expect log_in("head").delete("/members/next").status() == 403
    lab = log_in("head").get("/members")
    roles = List.filled_by(lab.int_at("members.size"), i => {
      "{lab.text_at("members.{i}.name")} {lab.json_at("members.{i}.is_head")}"
    })

    expect roles.sorted() == ["ann false", "head true", "next true"]
  })
}

test "a head's invitations lapse when they leave" {
  with_server(() => {
    code = invite()
    expect log_in("head").delete("/me").status() == 204
    expect join("ann", code).status() == 403
  })
}

test "a new head removes the former one, who can't come back" {
  with_server(head: "first", () => {
    first = log_in("first")
    id = post(first, "Graphs")
    expect mark(first, id, "useful") == 204
      and first.put("/posts/{id}/required", "").status() == 204
    unused = first.post("/invitations", "").text_at("invitation")

    second = appoint("second")
    for head in [first, second] {
      refusal = head.delete("/members/second")
      expect refusal.status() == 403 and refusal.text_at("error") == "outranked"
    }

    expect second.delete("/members/first").status() == 204
    expect first.get("/pages/today").status() == 401
    lapsed = join("ann", unused)
    expect lapsed.status() == 403 and lapsed.text_at("error") == "bad_invitation"
    expect pinned(second) == ["Graphs"]
    expect second.get("/pages/today").text_at("pinned.0.pin") == "required"

    wait(1m)
    expect join("ann", second.post("/invitations", "").text_at("invitation")).status() == 201
    expect counts_in(log_in("ann").get("/filter")) == "0 0"

    for name in ["first", "First"] {
      start(["HEAD_NAME={name}", "HEAD_PASSWORD=first password"])
      expect anonymous().post("/login", `{"name":"first","password":"first password"}`).status()
        == 401
      expect member_names(second) == ["second", "ann"]
    }
  })
}

// The names aren't in the order of seniority, and nor are the dates if the clock is set back.
test "a head can remove just the members and the earlier heads" {
  set_time_limit(2m)
  (heads, others) = (["head", "zed", "abe"], ["ann", "bo"])
  (caller, target) = (each("head", "zed", "abe", "bo"), each("head", "zed", "abe", "ann", "bo"))
  clock_step = each(0s, -48h)
  with_server(() => {
    for i, name in others {
      _ = sign_up(name)
      scenarios.move_clock(clock_step)
      _ = appoint(heads[i + 1])
    }

    is_allowed = heads.find(caller) is some(at) and not heads[at..].has(target)
    client = log_in(caller)
    before = member_names(client)
    reply = client.delete("/members/{target}")
    expect reply.status() == if is_allowed { 204 } else { 403 }
    if heads.has(caller) and not is_allowed { expect reply.text_at("error") == "outranked" }
    expect member_names(client) == before.filter(name => not is_allowed or name != target)
  })
}

test "when heads remove each other at once, the latest one stays" {
  with_server(() => {
    (first, second, third) = (log_in("head"), appoint("second"), appoint("third"))
    statuses = simulate(only: [], () => tasks.map_index(4, i => match i {
      0 => first.delete("/members/second").status()
      1 => second.delete("/members/third").status()
      2 => second.delete("/members/head").status()
      else => third.delete("/members/second").status()
    }))

    expect statuses[0] is 401 | 403 | 404 and statuses[1] is 401 | 403
    expect statuses[2] is 204 | 401 | 403 and statuses[3] == 204
    expect member_names(third).join(" ") == if statuses[2] == 204 { "third" } else { "head third" }
  })
}
