// Inspecting and correcting a filter's counts.
import server/scenarios
import ../main { with_server }
import ./replies { listed, points, whole_filter }
import ./requests { correct, mark, post, sign_up, undo }

with scenarios

test "a reader can inspect their counts" {
  with_server(() => {
    ann = sign_up("ann")
    expect mark(ann, post(ann, "Graph grammars", ["Ada Lovelace"]), "useful") == 204
    expect mark(ann, post(ann, "Yeast grammars"), "unwanted") == 204

    summary = ann.get("/filter")
    expect summary.json_at("counts") == `{"useful":1,"unwanted":1}`
    expect summary.int_at("most_useful.size") == 2
      and summary.text_at("most_unwanted.0.text") == "yeast"
    expect ann.get("/filter/word/Grammars").json_at("counts") == `{"useful":1,"unwanted":1}`
    expect ann.get("/filter/author/Ada%20Lovelace").int_at("points") == 69
    expect ann.get("/filter/word/unseen").int_at("points") == 0
    expect ann.get("/filter/word/the").status() == 404

    // This ligature fits in an address, but spelled out it's longer than a table's key.
    long = "%EF%B7%BA".repeat(400)
    expect ann.get("/filter/author/{long}").status() == 404
    expect ann.get("/filter/word?prefix={long}").int_at("items.size") == 0

    first = ann.get("/filter/word?prefix=Gra&limit=1")
    second = ann.get("/filter/word?prefix=Gra&limit=1&from={first.text_at("next")}")
    expect first.text_at("items.0.text") == "grammars" and second.text_at("items.0.text") == "graph"
    expect not second.contains("next")
  })
}

test "the counts that a reader inspects are the ones that score their posts" {
  with_server(() => {
    ann = sign_up("ann")
    for title in ["Graph cuts", "Graph paper"] {
      expect mark(ann, post(ann, title), "useful") == 204
    }

    (bo, id) = (sign_up("bo"), post(ann, "Graph"))
    expect mark(bo, id, "unwanted") == 204
    expect correct(bo, "word/cuts", 9, 0).status() == 200

    (summary, scored) = (bo.get("/filter"), bo.get("/posts/{id}"))
    expect summary.json_at("from_lab") == `{"useful":2,"unwanted":0}`
    expect summary.json_at("marked") == `{"useful":0,"unwanted":1}`
    expect summary.int_at("base_points") == 41 and scored.int_at("score.base_points") == 41
    expect listed(summary, "most_useful", "text") == ["cuts", "paper", "graph"]

    // 100 ln((2 * 5/3 + 2) / (1 * 5/2 + 2))
    expect bo.get("/filter/word/graph").int_at("points") == 17
    expect scored.int_at("score.decided_by.0.points") == 17
    corrected = bo.get("/filter/word/cuts")
    expect corrected.json_at("correction") == `{"useful":9,"unwanted":0}`
    expect corrected.json_at("from_lab") == `{"useful":1,"unwanted":0}`
    expect bo.get("/corrections").json_at("items.0") == corrected.body
  })
}

test "a filter's summary has the 20 strongest words each way, strongest first" {
  with_server(() => {
    ann = sign_up("ann")
    for n in 1..=25 {
      expect correct(ann, "word/up{n}", n, 0).status() == 200
      expect correct(ann, "word/down{n}", 0, n).status() == 200
    }

    summary = ann.get("/filter")
    for (side, prefix, sign) in [("most_useful", "up", 1), ("most_unwanted", "down", -1)] {
      expect listed(summary, side, "text") == List.filled_by(20, i => "{prefix}{25 - i}")
      expect summary.int_at("{side}.0.points") == sign * 326
      expect summary.int_at("{side}.19.points") == sign * 195
    }
  })
}

test "a correction stands in for a word's counts until it's withdrawn" {
  with_server(() => {
    ann = sign_up("ann")
    (liked, disliked, new) = (post(ann, "Graph"), post(ann, "Yeast"), post(ann, "Graph theory"))
    expect mark(ann, liked, "useful") == 204 and mark(ann, disliked, "unwanted") == 204
    before = whole_filter(ann)
    expect points(ann, new) == 69

    corrected = correct(ann, "word/Graph", 0, 9)
    expect corrected.int_at("points") == -230 and corrected.int_at("marked.useful") == 1
    expect points(ann, new) == -230
    expect ann.get("/corrections").text_at("items.0.text") == "graph"

    // The mark that the word came from can be undone and made again underneath it.
    expect undo(ann, liked) == 204
    expect ann.get("/filter/word/graph").json_at("counts") == `{"useful":0,"unwanted":9}`
    expect mark(ann, liked, "useful") == 204

    expect ann.delete("/filter/word/graph/correction").status() == 200
    expect whole_filter(ann) == before and ann.get("/corrections").int_at("items.size") == 0
    expect correct(ann, "word/graph", -1, 0).status() == 400
  })
}

test "a corrected count can be up to 1,000,000,000" {
  with_server(() => {
    ann = sign_up("ann")
    expect correct(ann, "word/graph", 1_000_000_000, 0).status() == 200
    expect correct(ann, "word/graph", 1_000_000_001, 0).status() == 400
  })
}
