// Marking posts, and undoing those marks.
import tasks
import server/scenarios { kill, start, wait }
import ../main { with_server }
import ./replies { listed, whole_filter }
import ./requests { mark, post, sign_up, undo }
import ./setups { train }

with scenarios

test "a reader marks a post, changes their mind and undoes it" {
  with_server(() => {
    (ann, bo) = (sign_up("ann"), sign_up("bo"))
    id = post(bo, "Graphs")
    for verdict in ["useful", "unwanted"] {
      expect mark(ann, id, verdict) == 204
      marks = ann.get("/marks")
      expect marks.int_at("marks.size") == 1 and marks.text_at("marks.0.verdict") == verdict
    }

    expect bo.get("/marks").int_at("marks.size") == 0
    for _ in 0..2 { expect undo(ann, id) == 204 }
    expect ann.get("/marks").int_at("marks.size") == 0
    expect mark(ann, "other", "useful") == 404 and mark(ann, id, "maybe") == 400
  })
}

test "a reader can page through all of their marks, latest post first" {
  with_server(() => {
    ann = sign_up("ann")
    for title in ["One", "Two", "Three"] { expect mark(ann, post(ann, title), "useful") == 204 }
    first = ann.get("/marks?limit=2")
    second = ann.get("/marks?limit=2&from={first.text_at("next")}")
    expect listed(first, "marks", "title") == ["Three", "Two"]
      and listed(second, "marks", "title") == ["One"]
    expect not second.contains("next")
  })
}

test "marks and words are listed 100 at a time, or by a limit from 1 to 1,000" {
  with_server(() => {
    ann = sign_up("ann")
    for n in 1..=101 {
      expect mark(ann, post(ann, "w{n.zero_pad(3)}"), "useful") == 204
    }

    for (path, list, field, last) in [
      ("/marks", "marks", "title", "w001"),
      ("/filter/word", "items", "text", "w101"),
    ] {
      first = ann.get(path)
      expect first.int_at("{list}.size") == 100
      second = ann.get("{path}?from={first.text_at("next")}")
      expect listed(second, list, field) == [last] and not second.contains("next")
      for (limit, status) in [(1_000, 200), (0, 400), (1_001, 400)] {
        expect ann.get("{path}?limit={limit}").status() == status
      }
    }
  })
}

test "undoing a mark restores all that a reader can see, even after a restart" {
  with_server(() => {
    ann = sign_up("ann")
    (first, second) = (post(ann, "Graph cuts", ["Ada"]), post(ann, "Graph paper", ["Ada", "Max"]))
    expect mark(ann, first, "useful") == 204
    before = whole_filter(ann)
    for verdict in ["useful", "useful", "unwanted"] { expect mark(ann, second, verdict) == 204 }
    expect whole_filter(ann) != before

    kill()
    start([])
    expect undo(ann, second) == 204
    expect whole_filter(ann) == before
  })
}

test "leaving posts unopened teaches the filter nothing, and nor does opening them" {
  with_server(() => {
    ann = sign_up("ann")
    train(ann)
    before = whole_filter(ann)
    for _ in 0..10 {
      (_, opened) = (post(ann, "Graph theory"), post(ann, "Dark matter"))
      expect ann.get("/pages/today").contains("Graph theory")
      expect ann.post("/posts/{opened}/open", "").status() == 200
      wait(48h)
    }

    expect whole_filter(ann) == before
    expect sign_up("bo").get("/filter").json_at("counts") == `{"useful":3,"unwanted":3}`
  })
}

test "marks that are made and undone at the same time all add up" {
  with_server(() => {
    readers = [sign_up("ann"), sign_up("bo")]
    ids = [post(readers[0], "Graph cuts"), post(readers[0], "Graph paper")]

    // Each reader marks the first post twice, and marks and undoes the second.
    statuses = simulate(only: [], () => tasks.map_index(8, i => {
      reader = readers[i % 2]
      match i / 2 {
        0 | 1 => mark(reader, ids[0], "useful")
        2 => mark(reader, ids[1], "useful")
        else => undo(reader, ids[1])
      }
    }))

    expect statuses.all(status => status == 204)
    var pooled = 0
    for reader in readers {
      marks = reader.get("/marks").int_at("marks.size")
      expect marks >= 1 and reader.get("/filter/word/graph").int_at("counts.useful") == marks
      pooled += marks
    }

    expect sign_up("cy").get("/filter/word/graph").int_at("counts.useful") == pooled
  })
}

// This runs many times, with a crash, a power loss, a full disk or a failed sync at each write.
test "whatever fails, a mark is counted in full or not at all, and is kept once acknowledged" {
  with_server(() => {
    ann = sign_up("ann")
    ids = List.filled_by(3, i => post(ann, "Graph number{i}"))
    before = whole_filter(ann)
    replies = simulate(
      () => tasks.map_index(3, i => ann.put("/posts/{ids[i]}/mark", `{"verdict":"useful"}`))
    )

    (marks, newcomer) = (ann.get("/marks"), sign_up("bo"))
    for i, id in ids {
      if replies[i].end is :status(204) { expect marks.contains(id) }
      for reader in [ann, newcomer] {
        counted = reader.get("/filter/word/number{i}").int_at("counts.useful")
        expect counted == if marks.contains(id) { 1 } else { 0 }
      }
    }

    for id in ids { expect undo(ann, id) == 204 }
    expect whole_filter(ann) == before
  })
}
