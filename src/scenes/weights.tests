// Setting a lab weight, and trying one.
import tasks
import server/scenarios { anonymous, kill, start, wait }
import ../main { with_server }
import ./replies { counts_in, listed, misplaced, placing, points, whole_filter }
import ./requests { correct, mark, post, set_weight, sign_up, undo }
import ./setups { Outvoted }

with scenarios

test "a reader's counts are their own marks, plus their weight's share of the lab's" {
  with_server(() => {
    Outvoted { bo, p, .. } = Outvoted()
    expect bo.get("/filter").int_at("lab_weight") == 100 and points(bo, p) == -94
    for (weight, total, base, graph, graph_points, score) in [
      (25, "4.25 3.75", 10, "2 1.75", 2, 12),
      (10, "2.9 2.7", 5, "2 0.7", 54, 59),
      (1, "2.09 2.07", 1, "2 0.07", 103, 104),
      (0, "2 2", 0, "2 0", 110, 110),
      (100, "11 9", 18, "2 7", -112, -94),
    ] {
      expect set_weight(bo, weight) == 204
      summary = bo.get("/filter")
      expect summary.int_at("lab_weight") == weight and summary.int_at("base_points") == base
      expect counts_in(summary) == total and counts_in(summary, "from_lab") == "9 7"
      side = if graph_points > 0 { "most_useful" } else { "most_unwanted" }
      expect listed(summary, side, "text").has("graph")

      word = bo.get("/filter/word/graph")
      expect counts_in(word) == graph and word.int_at("points") == graph_points
      expect counts_in(word, "from_lab") == "0 7" and counts_in(word, "marked") == "2 0"
      words = bo.get("/filter/word")
      expect listed(words, "items", "text") == ["graph", "yeast"]
      expect words.json_at("items.0") == word.body

      shown = bo.get("/posts/{p}")
      expect shown.int_at("score.points") == score
      expect counts_in(shown, "score.decided_by.0.counts") == graph
    }
  })
}

test "a correction isn't weighted, and changing the weight back loses nothing" {
  with_server(() => {
    Outvoted { bo, a, b, p, .. } = Outvoted()
    before = whole_filter(bo)
    expect set_weight(bo, 10) == 204
    corrected = correct(bo, "word/graph", 0, 5)
    expect counts_in(corrected) == "0 5" and points(bo, p) == -176
    expect bo.get("/corrections").json_at("items.0") == corrected.body
    expect set_weight(bo, 0) == 204 and points(bo, p) == -179
    expect misplaced(bo.get("/filter/check")) == [(b, -205), (a, -205)]

    expect bo.delete("/filter/word/graph/correction").status() == 200
    expect mark(bo, p, "useful") == 204 and set_weight(bo, 25) == 204
    expect undo(bo, p) == 204 and set_weight(bo, 100) == 204
    expect whole_filter(bo) == before and points(bo, p) == -94
  })
}

test "a bad weight changes nothing, and a good one outlasts a restart" {
  with_server(() => {
    Outvoted { bo, p, .. } = Outvoted()
    expect set_weight(bo, 25) == 204
    for percent in ["101", "-1", "2.5", `"25"`, "null"] {
      expect bo.put("/filter/lab_weight", "\{\"percent\":{percent}}").status() == 400
    }

    for body in [`{}`, ""] { expect bo.put("/filter/lab_weight", body).status() == 400 }
    expect set_weight(anonymous(), 50) == 401

    kill()
    start([])
    expect bo.get("/filter").int_at("lab_weight") == 25 and points(bo, p) == 12
  })
}

test "a weight of 25.0 is taken as 25" {
  with_server(() => {
    ann = sign_up("ann")
    expect ann.put("/filter/lab_weight", `{"percent": 25.0}`).status() == 204
    expect ann.get("/filter").json_at("lab_weight") == "25"
  })
}

test "a weight reaches neither the pool nor anyone else, and goes when its reader leaves" {
  with_server(() => {
    Outvoted { ann, bo, .. } = Outvoted()
    paths = ["/pages/today", "/filter", "/filter/check"]
    before = paths.map(path => ann.get(path).body)
    expect set_weight(bo, 0) == 204 and bo.get("/filter/check?lab_weight=10").status() == 200
    expect paths.map(path => ann.get(path).body) == before

    newcomer = sign_up("cy").get("/filter")
    expect newcomer.int_at("lab_weight") == 100 and counts_in(newcomer, "from_lab") == "11 9"

    expect scenarios.stored_rows("filters.lab_weights").size == 1
    expect bo.delete("/me").status() == 204
    expect sign_up("bo").get("/filter").int_at("lab_weight") == 100
    wait(1m)
    expect scenarios.stored_rows("filters.lab_weights").is_empty()
  })
}

test "a page with a trial weight is the one that setting it gives, and saves nothing" {
  path = "/pages/{each("today", "2027-03-01")}"
  with_server(() => {
    Outvoted { ann, bo, p, .. } = Outvoted()
    mention = post(ann, "yeast", mentions: ["bo"])
    at_first = bo.get(path)
    expect placing(at_first, p) == "rest -94" and placing(at_first, mention) == "pinned 124"

    tried = bo.get("{path}?lab_weight=0")
    expect placing(tried, p) == "likely 110" and placing(tried, mention) == "pinned -110"
    expect bo.get(path).body == at_first.body
    expect set_weight(bo, 0) == 204 and bo.get(path).body == tried.body
    expect bo.get("{path}?lab_weight=100").body == at_first.body
    expect bo.get("/filter").int_at("lab_weight") == 0
  })
}

test "a trial weight has to be a whole number from 0 to 100" {
  with_server(() => {
    ann = sign_up("ann")
    for path in ["/pages/today", "/pages/2027-03-01", "/filter/check"] {
      for weight in [
        "101", "half", "-1", "2.5", "", "25%25", "1e1", "99999999999999999999", "1&lab_weight=101",
      ] {
        expect ann.get("{path}?lab_weight={weight}").status() == 400
      }
    }
  })
}

test "weights that are changed while marks are made and undone lose nothing" {
  with_server(() => {
    Outvoted { ann, bo, a, p, .. } = Outvoted()
    statuses = simulate(only: [], () => tasks.map_index(5, i => match i {
      0 => set_weight(bo, 25)
      1 => set_weight(bo, 10)
      2 => set_weight(ann, 0)
      3 => mark(bo, p, "unwanted")
      else => undo(bo, a)
    }))

    expect statuses.all(status => status == 204) and ann.get("/filter").int_at("lab_weight") == 0
    shown = (bo.get("/filter").int_at("lab_weight"), counts_in(bo.get("/filter/word/graph")))
    expect shown == (25, "1 2.75") or shown == (10, "1 1.7")
    expect set_weight(bo, 100) == 204 and counts_in(bo.get("/filter/word/graph")) == "1 8"
  })
}
