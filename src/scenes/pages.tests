// Daily pages, and the mentions and required reading that are pinned on them.
import json
import server/scenarios { wait }
import ../main { with_server }
import ./replies { listed, pinned, placing, points }
import ./requests { log_in, mark, paper, post, send_post, sign_up }
import ./setups { train }

with scenarios

test "a day's page separates likely reads from the rest, and says why" {
  with_server(() => {
    ann = sign_up("ann")
    train(ann)
    wait(24h)
    for title in ["More yeast cells", "Faster graph cuts", "Dark matter"] { _ = post(ann, title) }

    page = ann.get("/pages/today")
    expect page.text_at("day") == "2027-03-02" and page.body == ann.get("/pages/2027-03-02").body
    expect listed(page, "likely", "title") == ["Faster graph cuts"]
    expect listed(page, "uncertain", "title") == ["Dark matter"]
    expect listed(page, "rest", "title") == ["More yeast cells"]
    expect page.text_at("rest.0.score.decided_by.0.text") == "cells"
    expect page.text_at("rest.0.score.decided_by.1.text") == "yeast"

    expect listed(ann.get("/pages/2027-03-01"), "likely", "title").size == 3
    expect listed(ann.get("/pages/9999-12-31"), "rest", "title").is_empty()
    expect ann.get("/pages/2027-02-30").status() == 404
  })
}

test "a post and its entry on a later page say what was posted, and why it's pinned" {
  with_server(() => {
    (ann, bo) = (sign_up("ann"), sign_up("bo"))
    authors = List.filled_by(6, i => "Author {i}")
    body = paper("Graphs", "On graphs.", authors, mentions: ["ann"])
    id = send_post(bo, body.put("link", "https://example.com/1")).text_at("id")
    wait(24h)
    shown = ann.get("/posts/{id}")
    expect shown.text_at("abstract") == "On graphs."
      and shown.json_at("authors") == json.encode(authors)
    expect shown.text_at("link") == "https://example.com/1" and shown.text_at("day") == "2027-03-01"
    expect shown.text_at("pin") == "mention" and shown.json_at("is_opened") == "false"

    page = ann.get("/pages/today")
    expect page.json_at("pinned.0.first_authors") == json.encode(authors[..5])
    expect page.text_at("pinned.0.posted_by") == "bo"
      and page.text_at("pinned.0.day") == "2027-03-01"
    expect page.json_at("pinned.0.is_opened") == "false"

    expect ann.post("/posts/{id}/open", "").status() == 200
    expect log_in("head").put("/posts/{id}/required", "").status() == 204
    later = ann.get("/pages/today")
    expect later.text_at("pinned.0.pin") == "required"
      and later.json_at("pinned.0.is_opened") == "true"
  })
}

test "a mention is pinned whatever the filter thinks, and stays until it's opened" {
  with_server(() => {
    (ann, bo) = (sign_up("ann"), sign_up("bo"))
    train(ann)
    id = post(bo, "Yeast cells again", mentions: ["Ann", "ann"])
    expect mark(ann, id, "unwanted") == 204 and points(ann, id) < 0
    expect ann.get("/pages/today").text_at("pinned.0.pin") == "mention"
    expect pinned(bo).is_empty() and pinned(ann, "2027-02-28").is_empty()

    wait(72h)
    expect bo.post("/posts/{id}/open", "").status() == 200
    expect pinned(ann) == ["Yeast cells again"]
    expect ann.post("/posts/{id}/open", "").json_at("is_opened") == "true"
    expect pinned(ann).is_empty() and pinned(ann, "2027-03-01") == ["Yeast cells again"]
  })
}

test "an @name in a post's text isn't a mention" {
  with_server(() => {
    (ann, bo) = (sign_up("ann"), sign_up("bo"))
    id = post(bo, "For @ann")
    expect pinned(ann).is_empty() and placing(ann.get("/pages/today"), id) == "uncertain 0"
  })
}

// An earlier release carried over only the latest 200, so this has one more.
test "a long backlog of unopened mentions is all on the next day's page, earliest first" {
  set_time_limit(2m)
  with_server(() => {
    (ann, bo) = (sign_up("ann"), sign_up("bo"))
    posted = List.filled_by(201, i => "Paper {i}")
    ids = posted.map(title => post(bo, title, mentions: ["ann"]))
    wait(24h)
    expect pinned(ann) == posted
    expect ann.post("/posts/{ids[1]}/open", "").status() == 200
    expect pinned(ann) == posted.filter(title => title != "Paper 1")
    expect pinned(ann, "2027-03-01") == posted
  })
}

test "each of a post's 1,000 mentions counts, and nobody else gets it" {
  with_server(() => {
    (ann, named) = (sign_up("ann"), List.filled_by(5, i => sign_up("member{i}")))
    names = List.filled_by(1_000, i => if i == 999 { "member4" } else { "member{i % 4}" })
    expect send_post(ann, paper("Cuts", mentions: names + ["ann"])).status() == 400
    expect send_post(ann, paper("Graphs", mentions: names)).status() == 201
    wait(24h)
    for day in ["2027-03-01", "today"] {
      for member in named { expect pinned(member, day) == ["Graphs"] }
      expect pinned(ann, day).is_empty()
    }
  })
}

test "required reading is pinned for everyone, even a newcomer, until the head drops it" {
  with_server(() => {
    (ann, head) = (sign_up("ann"), log_in("head"))
    train(ann)
    id = post(ann, "Yeast cells again")
    expect ann.put("/posts/{id}/required", "").status() == 403 and pinned(ann).is_empty()
    expect head.put("/posts/other/required", "").status() == 404
    expect head.put("/posts/{id}/required", "").status() == 204
    expect mark(ann, id, "unwanted") == 204 and points(ann, id) < 0
    expect ann.get("/pages/today").text_at("pinned.0.pin") == "required"

    wait(72h)
    bo = sign_up("bo")
    expect pinned(ann) == ["Yeast cells again"] and pinned(bo) == ["Yeast cells again"]
    expect ann.delete("/posts/{id}/required").status() == 403
    expect head.delete("/posts/{id}/required").status() == 204
    expect pinned(bo).is_empty()
  })
}

test "an old post that becomes required comes back, even for a reader who had opened it" {
  with_server(() => {
    (ann, head) = (sign_up("ann"), log_in("head"))
    id = post(ann, "Graphs")
    expect ann.post("/posts/{id}/open", "").status() == 200
    wait(72h)
    expect head.put("/posts/{id}/required", "").status() == 204 and pinned(ann) == ["Graphs"]
    wait(72h)
    expect pinned(ann) == ["Graphs"]

    expect ann.post("/posts/{id}/open", "").status() == 200
    expect head.put("/posts/{id}/required", "").status() == 204
    expect pinned(ann).is_empty()
    expect pinned(ann, "2027-03-01") == ["Graphs"] and pinned(ann, "2027-03-04") == ["Graphs"]
  })
}

test "a post that's required again comes back, even if the clock hasn't moved" {
  with_server(() => {
    (ann, head) = (sign_up("ann"), log_in("head"))
    id = post(ann, "Graphs")

    // The store's time stands still until the clock has caught up.
    scenarios.move_clock(-30s)
    expect head.put("/posts/{id}/required", "").status() == 204
    expect ann.post("/posts/{id}/open", "").status() == 200
    expect head.delete("/posts/{id}/required").status() == 204
    expect head.put("/posts/{id}/required", "").status() == 204
    wait(24h)
    expect pinned(ann) == ["Graphs"]
    expect ann.post("/posts/{id}/open", "").status() == 200 and pinned(ann).is_empty()
  })
}
