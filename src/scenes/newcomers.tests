// A newcomer's copy of the lab's pooled counts.
import server/scenarios { kill }
import ../main { with_server }
import ./replies { counts_in, points, whole_filter, word_count }
import ./requests { appoint, correct, log_in, mark, paper, post, send_post, sign_up, undo }

with scenarios

test "a newcomer starts from the lab's marks, and then goes their own way" {
  with_server(() => {
    (ann, bo) = (sign_up("ann"), sign_up("bo"))
    (graphs, cells, new) = (post(bo, "Graph"), post(bo, "Yeast"), post(bo, "Graph theory"))
    for reader in [ann, bo] {
      expect mark(reader, graphs, "useful") == 204 and mark(reader, cells, "unwanted") == 204
    }

    // Neither a correction nor an undone mark is pooled.
    expect correct(ann, "word/graph", 0, 9).status() == 200
    expect mark(bo, new, "unwanted") == 204 and undo(bo, new) == 204

    cy = sign_up("cy")
    expect cy.get("/filter").json_at("counts") == `{"useful":2,"unwanted":2}`
    expect cy.get("/filter/word/graph").json_at("from_lab") == `{"useful":2,"unwanted":0}`
    expect points(cy, new) == 110

    at_first = whole_filter(cy)
    expect mark(ann, graphs, "unwanted") == 204 and whole_filter(cy) == at_first
    expect mark(cy, graphs, "unwanted") == 204
    expect cy.get("/filter/word/graph").json_at("counts") == `{"useful":2,"unwanted":1}`
    expect undo(cy, graphs) == 204 and whole_filter(cy) == at_first
  })
}

test "a new head starts from the lab's marks too" {
  with_server(() => {
    ann = sign_up("ann")
    expect mark(ann, post(ann, "Graph"), "useful") == 204
    kill()
    expect appoint("next").get("/filter/word/graph").int_at("from_lab.useful") == 1
  })
}

test "a newcomer gets a large pool's counts exactly, even for a rare word or author" {
  set_time_limit(2m)
  with_server(() => {
    (ann, head) = (sign_up("ann"), log_in("head"))
    for n in 0..1_000 {
      title = if n is 0 | 1 | 100 | 101 | 102 { "rare" } else { "A" }
      id = post(
        if n < 500 { ann } else { head },
        title,
        if n is 2 | 3 { ["Ada Lovelace"] } else { [] },
      )
      expect mark(ann, id, if n < 100 { "useful" } else { "unwanted" }) == 204
    }

    bo = sign_up("bo")
    summary = bo.get("/filter")
    expect summary.json_at("from_lab") == `{"useful":100,"unwanted":900}`
    expect summary.int_at("base_points") == -219
    (word, author) = (bo.get("/filter/word/rare"), bo.get("/filter/author/Ada%20Lovelace"))
    expect word.json_at("from_lab") == `{"useful":2,"unwanted":3}` and word.int_at("points") == 141
    expect author.json_at("from_lab") == `{"useful":2,"unwanted":0}`
    expect author.int_at("points") == 239

    id = post(bo, "rare")
    expect mark(bo, id, "unwanted") == 204
    marked = bo.get("/filter/word/rare")
    expect counts_in(marked) == "2 4" and marked.int_at("points") == 122
    expect undo(bo, id) == 204
    expect bo.get("/filter/word/rare").int_at("points") == 141
  })
}

test "a newcomer's 10,000 words don't crowd out an author" {
  set_time_limit(2m)
  with_server(() => {
    ann = sign_up("ann")
    for n in 0..11 {
      abstract = List.filled_by(1_000, i => "w{n}x{i}").join(" ")
      body = paper("A", abstract, if n == 0 { ["Ada Lovelace"] } else { [] })
      id = send_post(ann, body).text_at("id")
      expect mark(ann, id, if n < 5 { "useful" } else { "unwanted" }) == 204
    }

    bo = sign_up("bo")
    expect word_count(bo) == 10_000
    author = bo.get("/filter/author/Ada%20Lovelace")
    expect author.json_at("from_lab") == `{"useful":1,"unwanted":0}`
      and author.int_at("points") == 73
  })
}
