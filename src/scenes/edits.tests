// Editing a post, and what becomes of the marks on it.
import tasks
import server/scenarios { TestClient, anonymous, kill, start, wait }
import ../main { with_server }
import ./replies { listed, misplaced, placing, points, reasons, whole_filter, word_count }
import ./requests { correct, edit_post, log_in, mark, paper, post, send_post, sign_up, undo }
import ./setups { prefer_yeast }

with scenarios

// Ann likes yeast and not graphs, and Bo has posted P with a typo.
data Mistyped { ann: TestClient, bo: TestClient, p: Text }

fn Mistyped.new() -> Mistyped {
  (ann, bo) = (sign_up("ann"), sign_up("bo"))
  prefer_yeast(ann)
  Mistyped { ann, bo, p: post(bo, "yaest") }
}

test "an edited post is shown and scored by its new words, even after a restart" {
  with_server(() => {
    Mistyped { ann, bo, p } = Mistyped()
    at_first = ann.get("/pages/today")
    expect placing(at_first, p) == "uncertain 22"
    expect at_first.int_at("uncertain.0.score.decided_by.size") == 0

    edited = edit_post(bo, p, paper("yeast"))
    expect edited.status() == 200 and edited.body == bo.get("/posts/{p}").body
    expect ["id", "title", "day", "posted_by"].map(field => edited.text_at(field))
      == [p, "yeast", "2027-03-01", "bo"]
    expect edited.json_at("is_opened") == "false"

    page = ann.get("/pages/today")
    expect placing(page, p) == "likely 243" and page.body.count(p) == 1
    expect listed(page, "likely", "title") == List<Text>.filled(10, "yeast")
    expect reasons(ann.get("/posts/{p}")) == ["word yeast 221"]

    kill()
    start([])
    expect ann.get("/pages/today").body == page.body
  })
}

test "an edited post scores as a new one with the same words and authors does" {
  with_server(() => {
    Mistyped { ann, bo, p } = Mistyped()
    expect correct(ann, "author/Ada%20Lovelace", 5, 0).status() == 200
    expect edit_post(bo, p, paper("graph", authors: ["Ada Lovelace"])).status() == 200
    page = ann.get("/pages/today")
    expect placing(page, p) == "uncertain -26"
    expect page.json_at("uncertain.0.first_authors") == `["Ada Lovelace"]`

    shown = ann.get("/posts/{p}")
    expect shown.int_at("score.base_points") == 22
    expect reasons(shown) == ["word graph -218", "author ada lovelace 170"]
    new = post(bo, "graph", ["Ada Lovelace"])
    expect ann.get("/posts/{new}").json_at("score") == shown.json_at("score")
    expect edit_post(bo, p, paper("yaest")).status() == 200 and points(ann, p) == 22
  })
}

test "an edit adds a link or removes it, and keeps a mark" {
  with_server(() => {
    Mistyped { ann, bo, p } = Mistyped()
    expect mark(ann, p, "useful") == 204
    for _ in 0..2 {
      expect edit_post(bo, p, paper("yaest").put("link", "https://a.example/1")).status() == 200
      shown = ann.get("/posts/{p}")
      expect shown.text_at("link") == "https://a.example/1" and shown.text_at("mark") == "useful"
    }

    expect edit_post(bo, p, paper("yaest")).status() == 200
    expect not ann.get("/posts/{p}").contains(`"link"`)
  })
}

test "an earlier day's post can be edited, and keeps its pins and openings" {
  with_server(() => {
    Mistyped { ann, bo, p } = Mistyped()
    m = post(bo, "graph", mentions: ["ann"])
    expect log_in("head").put("/posts/{p}/required", "").status() == 204
    expect ann.post("/posts/{p}/open", "").status() == 200
    wait(24h)
    for id in [p, m] {
      expect edit_post(bo, id, paper("yeast")).text_at("day") == "2027-03-01"
    }

    page = ann.get("/pages/today")
    expect placing(page, m) == "pinned 243" and page.text_at("pinned.0.pin") == "mention"
    expect ["pinned", "likely", "uncertain", "rest"].map(at => page.int_at("{at}.size"))
      == [1, 0, 0, 0]

    earlier = ann.get("/pages/2027-03-01")
    expect listed(earlier, "pinned", "title") == ["yeast", "yeast"]
    expect earlier.text_at("pinned.0.id") == p and earlier.text_at("pinned.1.id") == m
    expect earlier.json_at("pinned.0.is_opened") == "true"
  })
}

test "an edit by anyone else, or with a bad body, changes nothing" {
  with_server(() => {
    Mistyped { ann, bo, p } = Mistyped()
    before = ann.get("/posts/{p}").body
    for other in [ann, log_in("head")] {
      expect edit_post(other, p, paper("yeast")).status() == 403
    }

    expect edit_post(anonymous(), p, paper("yeast")).status() == 401
    for body in [
      paper(" ").finish(),
      paper("a".repeat(1_001)).finish(),
      `{"title":"yeast","authors":[]}`,
      paper("yeast", authors: List.filled_by(201, _ => "Ada")).finish(),
      paper("yeast").put("link", "doi:10.1/x").finish(),
      paper("yeast", mentions: ["ann"]).finish(),
      paper("yeast", mentions: []).finish(),
    ] {
      expect bo.put("/posts/{p}", body).status() == 400
    }

    expect edit_post(bo, "other", paper("yeast")).status() == 404
    expect ann.get("/posts/{p}").body == before
  })
}

test "an edit with a bad body gets 400, even if the post is unknown or someone else's" {
  with_server(() => {
    (ann, bo) = (sign_up("ann"), sign_up("bo"))
    for (id, refusal) in [(post(bo, "Graphs"), 403), ("other", 404)] {
      expect edit_post(ann, id, paper(" ")).status() == 400
      expect edit_post(ann, id, paper("Yeast")).status() == refusal
    }
  })
}

test "an edit doesn't count toward the daily limit" {
  set_time_limit(2m)
  with_server(() => {
    Mistyped { bo, p, .. } = Mistyped()
    expect edit_post(bo, p, paper("yeast")).status() == 200
    for _ in 0..499 { _ = post(bo, "more") }
    expect send_post(bo, paper("more")).status() == 409
    expect edit_post(bo, p, paper("graph")).status() == 200
  })
}

test "a newcomer who takes a poster's name can't edit their posts" {
  with_server(() => {
    Mistyped { bo, p, .. } = Mistyped()
    expect bo.delete("/me").status() == 204
    expect edit_post(sign_up("bo"), p, paper("yeast")).status() == 403
  })
}

test "an edit moves no counts, and undoing a mark takes back what it added" {
  with_server(() => {
    Mistyped { ann, bo, p } = Mistyped()
    before = whole_filter(ann)
    expect mark(ann, p, "useful") == 204
    marked = whole_filter(ann)
    for title in ["yeast", "graph"] { expect edit_post(bo, p, paper(title)).status() == 200 }

    // Her list of marks comes last, and has the new title.
    expect whole_filter(ann)[..3] == marked[..3]
    expect whole_filter(ann)[3] == marked[3].replace("yaest", "graph")
    checked = ann.get("/filter/check")
    expect misplaced(checked) == [(p, -196)] and checked.text_at("misplaced.0.title") == "graph"

    kill()
    start([])
    expect undo(ann, p) == 204 and whole_filter(ann) == before
    expect ann.get("/posts/{p}").json_at("score") == checked.json_at("misplaced.0.score")
  })
}

fn replaced_versions() -> Int { scenarios.stored_rows("posts.replaced").size }

test "a replaced version is only kept while a mark counts it" {
  with_server(() => {
    (ann, bo, cy) = (sign_up("ann"), sign_up("bo"), sign_up("cy"))
    id = post(bo, "first")
    for reader in [ann, bo, cy] { expect mark(reader, id, "useful") == 204 }
    for i in 0..5 { expect edit_post(bo, id, paper("draft{i}")).status() == 200 }
    wait(1m)
    expect replaced_versions() == 1

    // Marking it again moves a mark to the new words, even if the verdict is the same.
    expect mark(bo, id, "useful") == 204
      and listed(bo.get("/filter/word"), "items", "text") == ["draft4"]
    expect edit_post(bo, id, paper("last")).status() == 200
    expect undo(ann, id) == 204
    wait(1m)
    expect replaced_versions() == 2
    expect undo(bo, id) == 204 and replaced_versions() == 1

    expect cy.delete("/me").status() == 204
    wait(1m)
    expect replaced_versions() == 0 and word_count(sign_up("di")) == 0
  })
}

test "marks that race edits count one version each, and can be undone" {
  with_server(() => {
    (ann, bo, cy) = (sign_up("ann"), sign_up("bo"), sign_up("cy"))
    id = post(bo, "first")
    expect mark(ann, id, "useful") == 204
    statuses = simulate(only: [], () => tasks.map_index(5, i => match i {
      0 => edit_post(bo, id, paper("second")).status()
      1 => edit_post(bo, id, paper("third")).status()
      2 => mark(ann, id, "unwanted")
      3 => mark(cy, id, "useful")
      else => edit_post(cy, id, paper("forged")).status()
    }))

    expect statuses == [200, 200, 204, 204, 403]
    expect ann.get("/posts/{id}").text_at("title") is "second" | "third"
    wait(1m)
    for reader in [ann, cy] {
      expect word_count(reader) == 1
      expect undo(reader, id) == 204 and word_count(reader) == 0
    }

    expect word_count(sign_up("di")) == 0 and replaced_versions() == 0
  })
}

test "whatever fails, an edit is saved in full or not at all, and a mark can still be undone" {
  with_server(() => {
    (ann, bo) = (sign_up("ann"), sign_up("bo"))
    (id, before) = (post(bo, "graph"), whole_filter(ann))
    expect mark(ann, id, "useful") == 204
    expect correct(ann, "word/yeast", 0, 1).status() == 200
    replies = simulate(() => List.filled_by(2, _ => edit_post(bo, id, paper("yeast"))))

    wait(10m)
    shown = ann.get("/posts/{id}")
    is_edited = shown.text_at("title") == "yeast"
    if replies.any(reply => reply.end is :status(200)) { expect is_edited }
    expect listed(shown, "score.decided_by", "text") == [shown.text_at("title")]
    expect replaced_versions() == if is_edited { 1 } else { 0 }

    expect ann.delete("/filter/word/yeast/correction").status() == 200
    expect undo(ann, id) == 204 and whole_filter(ann) == before
  })
}
