// How a post's words and authors score it.
import json
import server/scenarios { TestClient }
import ../main { with_server }
import ./replies { listed, points, reasons }
import ./requests { correct, mark, post, sign_up }
import ./setups { prefer_yeast }

with scenarios

test "each reader's marks score new posts by their words and authors" {
  with_server(() => {
    (ann, bo) = (sign_up("ann"), sign_up("bo"))
    (graphs, cells) = (post(bo, "Graph cuts", ["Ada"]), post(bo, "Yeast cells", ["Max"]))
    expect mark(ann, graphs, "useful") == 204 and mark(ann, cells, "unwanted") == 204
    expect mark(bo, graphs, "unwanted") == 204 and mark(bo, cells, "useful") == 204

    new = post(bo, "Graph cuts in yeast", ["Ada", "Sam"])
    shown = ann.get("/posts/{new}")
    expect shown.int_at("score.points") == 69 + 69 - 69 + 69 and points(bo, new) == -138
    expect reasons(shown) == ["author ada 69", "word yeast -69", "word cuts 69", "word graph 69"]
    expect shown.json_at("score.decided_by.0")
      == `{"kind":"author","text":"ada","counts":{"useful":1,"unwanted":0},"points":69}`
  })
}

// Returns the words from a01 to a15, or the same with another letter.
fn fifteen(letter: Str) -> List<Text> { List.filled_by(15, i => "{letter}{(i + 1).zero_pad(2)}") }

// Returns a reader to whom each a-word and Ada Lovelace are worth 69, and each b-word -69.
fn reader_with_ties() -> TestClient {
  ann = sign_up("ann")
  expect mark(ann, post(ann, fifteen("a").join(" "), ["Ada Lovelace"]), "useful") == 204
  expect mark(ann, post(ann, fifteen("b").join(" ")), "unwanted") == 204
  ann
}

test "tied words take turns, whichever order the post has them in" {
  with_server(() => {
    ann = reader_with_ties()
    (a, b) = (fifteen("a"), fifteen("b"))
    expected =
      List.filled_by(15, i => if i % 2 == 0 { "word {a[i / 2]} 69" } else { "word {b[i / 2]} -69" })
    for words in [a + b, b + a, (a + b).reversed()] {
      shown = ann.get("/posts/{post(ann, words.join(" "))}")
      expect shown.int_at("score.points") == 69 and reasons(shown) == expected
    }
  })
}

test "an author who ties with fifteen words counts" {
  with_server(() => {
    ann = reader_with_ties()
    shown = ann.get("/posts/{post(ann, fifteen("b").reversed().join(" "), ["Ada Lovelace"])}")
    expect shown.int_at("score.points") == -897
    expect reasons(shown)
      == ["author ada lovelace 69"] + fifteen("b")[..14].map(word => "word {word} -69")
  })
}

test "a footnote's number doesn't make a different author" {
  with_server(() => {
    (ann, bo) = (sign_up("ann"), sign_up("bo"))
    prefer_yeast(ann)
    expect correct(ann, "author/Ada%20Lovelace", 5, 0).status() == 200
    for sent in [
      "Ada Lovelace¹",
      "Ada Lovelace¹,²",
      "¹Ada Lovelace",
      "Ada Lovelace¹|Ada Lovelace²",
    ] {
      authors = sent.split('|').map(author => Text(author))
      shown = ann.get("/posts/{post(bo, "zzz", authors)}")
      expect shown.int_at("score.points") == 192 and shown.int_at("score.base_points") == 22
      expect reasons(shown) == ["author ada lovelace 170"]
      expect shown.json_at("authors") == json.encode(authors)
    }

    expect points(ann, post(bo, "zzz", ["Ada Lovelace1"])) == 22
    expect points(ann, post(bo, "yeast¹")) == 22

    footnoted = "Ada Lovelace³".percent_encode()
    found = ann.get("/filter/author/{footnoted}")
    expect found.text_at("text") == "ada lovelace"
    expect found.json_at("correction") == `{"useful":5,"unwanted":0}`
    expect ann.get("/filter/author?prefix={footnoted}").json_at("items.0") == found.body

    path = "/filter/author/{footnoted}/correction"
    expect ann.put(path, `{"useful":0,"unwanted":1}`).status() == 200
    expect listed(ann.get("/corrections"), "items", "text") == ["ada lovelace"]
    expect ann.delete(path).status() == 200
      and listed(ann.get("/corrections"), "items", "text").is_empty()
  })
}
