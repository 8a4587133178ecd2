// Joining, logging out and leaving.
import tasks
import server/scenarios { wait }
import ../main { with_server }
import ./replies { counts_in, member_names, pinned }
import ./requests { appoint, invite, join, log_in, mark, paper, post, send_post, sign_up }

with scenarios

test "an invitation from the head lets one person join, within a week" {
  with_server(() => {
    (first, second) = (invite(), invite())
    expect join("ann", "guess").status() == 403
    expect join("head", "guess").status() == 403  // A stranger can't tell that the name is taken.
    expect join("head", first).status() == 409
    expect join("ann", first).status() == 201
    expect join("bo", first).status() == 403
    expect log_in("ann").post("/invitations", "").status() == 403
    wait(168h)
    expect join("bo", second).status() == 403
  })
}

test "when two people use one invitation at once, only one gets in" {
  with_server(() => {
    code = invite()
    statuses = simulate(only: [], () => tasks.map_index(2, i => join("member{i}", code).status()))
    expect statuses.sorted() == [201, 403]
  })
}

test "logging out ends a session, and an old session can't close the account by itself" {
  with_server(() => {
    (ann, spare) = (sign_up("ann"), log_in("ann"))
    expect spare.post("/logout", "").status() == 204 and spare.get("/marks").status() == 401
    wait(11m)
    expect ann.delete("/me").status() == 403
    expect ann.call("DELETE", "/me", `{"password":"a wrong guess"}`).status() == 403
    expect ann.get("/marks").status() == 200
    expect ann.call("DELETE", "/me", `{"password":"ann password"}`).status() == 204
    expect ann.get("/marks").status() == 401
  })
}

test "a removed member is shut out and their marks leave the pool, but their posts stay" {
  with_server(() => {
    (ann, bo, head) = (sign_up("ann"), sign_up("bo"), log_in("head"))
    id = post(ann, "Graphs", mentions: ["ann"])
    expect mark(ann, id, "useful") == 204 and mark(bo, id, "unwanted") == 204
    expect bo.delete("/members/ann").status() == 403
    expect head.delete("/members/ann").status() == 204
    expect ann.get("/pages/today").status() == 401

    wait(1m)
    expect sign_up("cy").get("/filter/word/graphs").json_at("counts") == `{"useful":0,"unwanted":1}`
    expect bo.get("/posts/{id}").text_at("posted_by") == "ann"
    expect bo.get("/members").int_at("members.size") == 3

    // Whoever takes the name next gets nothing of hers.
    expect pinned(sign_up("ann")).is_empty()
  })
}

test "removing someone who hasn't joined gets 404" {
  with_server(() => { expect log_in("head").delete("/members/dee").status() == 404 })
}

test "a member whose name is an email address can be mentioned and removed" {
  at_sign = each("@", "%40")
  with_server(() => {
    names: List<Text> = ["ann@lab.example", "cy@lab", "eve@"]
    (bo, head, named) = (sign_up("bo"), log_in("head"), names.map(name => sign_up(name)))
    expect send_post(bo, paper("Graphs", mentions: names)).status() == 201
    for member in named {
      expect member.get("/pages/today").text_at("pinned.0.pin") == "mention"
    }

    expect send_post(bo, paper("Graphs", mentions: ["ANN@lab.example"])).status() == 201
    expect pinned(named[0]).size == 2
    expect send_post(bo, paper("Graphs", mentions: ["dee@lab.example"])).status() == 400

    for i, name in names {
      expect head.delete("/members/{name.replace("@", at_sign)}").status() == 204
      expect named[i].get("/pages/today").status() == 401
    }
  })
}

test "anyone who's listed can be mentioned and removed by that name" {
  set_time_limit(2m)
  with_server(() => {
    // Some of these names are refused, and so aren't listed.
    parts = ["ann", "@lab.example", "@", ".", " ", "/", "%40", "?", "+", "İ", "e\u{301}"]
    for first in parts {
      for second in parts { _ = join(first + second, invite()) }
    }

    _ = appoint("head@lab.example")
    latest = appoint("latest")
    for name in member_names(latest).filter(other => other != "latest") {
      expect send_post(latest, paper("Graphs", mentions: [name])).status() == 201
      expect latest.delete("/members/{name.percent_encode()}").status() == 204
    }

    expect member_names(latest) == ["latest"]
  })
}

test "a mark that races its reader's removal doesn't stay in the pool" {
  with_server(() => {
    (ann, head) = (sign_up("ann"), log_in("head"))
    id = post(ann, "Graph")
    expect mark(head, id, "unwanted") == 204
    statuses = simulate(only: [], () => tasks.map_index(2, i => {
      if i == 0 { mark(ann, id, "useful") } else { head.delete("/members/ann").status() }
    }))

    expect statuses[0] is 204 | 401 | 403 and statuses[1] == 204
    wait(1m)
    bo = sign_up("bo")
    for path in ["/filter", "/filter/word/graph"] { expect counts_in(bo.get(path)) == "0 1" }
  })
}

test "whatever fails, a member either stays with all of their marks or leaves the pool" {
  with_server(() => {
    (ann, head) = (sign_up("ann"), log_in("head"))

    // Each of these posts fills one of the batches in which she's deleted.
    abstract = List.filled_by(1_000, i => "w{i}").join(" ")
    for _ in 0..2 {
      id = send_post(ann, paper("Graph", abstract)).text_at("id")
      expect mark(ann, id, "useful") == 204
    }

    removal = simulate(() => {
      reply = head.delete("/members/ann")
      wait(1s)
      reply
    })

    wait(10m)
    has_left = ann.get("/marks").status() == 401
    if removal.end is :status(204) { expect has_left }
    bo = sign_up("bo")
    for path in ["/filter", "/filter/word/graph", "/filter/word/w999"] {
      expect counts_in(bo.get(path)) == if has_left { "0 0" } else { "2 0" }
    }
  })
}
