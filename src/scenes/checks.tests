// Checking how a filter would have sorted the posts that its reader marked.
import server/scenarios { anonymous }
import ../main { with_server }
import ./replies { counts_in, misplaced, sorting, whole_filter }
import ./requests { log_in, mark, post, set_weight, sign_up, undo }
import ./setups { Outvoted }

with scenarios

test "a check scores each marked post as if its mark had been undone" {
  with_server(() => {
    Outvoted { bo, a, b, c, d, .. } = Outvoted()
    report = bo.get("/filter/check")
    expect report.int_at("lab_weight") == 100 and sorting(report) == [0, 2, 2, 0]
    expect misplaced(report) == [(d, 170), (c, 170), (b, -135), (a, -135)]
    expect report.text_at("misplaced.0.title") == "yeast"
      and report.text_at("misplaced.0.verdict") == "unwanted"
    expect report.text_at("misplaced.2.title") == "graph"
      and report.text_at("misplaced.2.verdict") == "useful"
    expect report.int_at("misplaced.2.score.base_points") == 10
    expect report.json_at("misplaced.2.score.decided_by")
      == `[{"kind":"word","text":"graph","counts":{"useful":1,"unwanted":7},"points":-145}]`

    // Pins make no difference to it.
    expect log_in("head").put("/posts/{b}/required", "").status() == 204
    expect bo.get("/filter/check").body == report.body
    expect anonymous().get("/filter/check").status() == 401

    expect undo(bo, b) == 204
    expect bo.get("/posts/{b}").json_at("score") == report.json_at("misplaced.2.score")
  })
}

test "a check with a trial weight is the one that setting it gives, and saves nothing" {
  with_server(() => {
    Outvoted { bo, c, d, .. } = Outvoted()
    before = whole_filter(bo)
    tenth = bo.get("/filter/check?lab_weight=10")
    expect tenth.int_at("lab_weight") == 10 and sorting(tenth) == [2, 0, 2, 0]
    expect misplaced(tenth) == [(d, 14), (c, 14)]
    for i in 0..2 {
      expect tenth.int_at("misplaced.{i}.score.base_points") == 37
      expect tenth.json_at("misplaced.{i}.score.decided_by")
        == `[{"kind":"word","text":"yeast","counts":{"useful":0.9,"unwanted":1},"points":-23}]`
    }

    ignored = bo.get("/filter/check?lab_weight=0")
    expect sorting(ignored) == [2, 0, 0, 2] and misplaced(ignored).is_empty()
    expect whole_filter(bo) == before and bo.get("/filter").int_at("lab_weight") == 100
    expect set_weight(bo, 10) == 204 and bo.get("/filter/check").body == tenth.body
  })
}

// So a check flatters a high weight, as README.md warns.
test "a check still counts a colleague's earlier mark on the same post" {
  with_server(() => {
    ann = sign_up("ann")
    id = post(ann, "zebrafish")
    expect mark(ann, id, "useful") == 204
    bo = sign_up("bo")
    expect mark(bo, id, "useful") == 204

    in_full = bo.get("/filter/check?lab_weight=100")
    expect sorting(in_full) == [1, 0, 0, 0] and misplaced(in_full).is_empty()
    ignored = bo.get("/filter/check?lab_weight=0")
    expect sorting(ignored) == [0, 1, 0, 0] and misplaced(ignored) == [(id, 0)]

    expect undo(bo, id) == 204
    shown = bo.get("/posts/{id}")
    expect shown.int_at("score.points") == 125 and shown.int_at("score.base_points") == 69
  })
}

test "a check covers the first 1,000 marks, and lists 20 misplaced posts" {
  set_time_limit(2m)
  with_server(() => {
    (reader, posters) = (sign_up("ann"), List.filled_by(3, i => sign_up("member{i}")))
    expect reader.get("/filter/check").body
      == `{"lab_weight":100,"useful":{"likely":0,"rest":0},"unwanted":{"likely":0,"rest":0},"misplaced":[]}`

    ids = List.filled_by(1_001, i => post(posters[i % 3], "paper"))
    for i, id in ids {
      expect mark(reader, id, if i < 31 { "useful" } else { "unwanted" }) == 204
    }

    report = reader.get("/filter/check")
    expect sorting(report) == [0, 30, 0, 970]
    expect misplaced(report) == ids[11..31].reversed().map(id => (id, -347))
    for i in 0..20 {
      at = "misplaced.{i}.score.decided_by.0"
      expect report.text_at("{at}.text") == "paper" and counts_in(report, "{at}.counts") == "30 970"
    }
  })
}
