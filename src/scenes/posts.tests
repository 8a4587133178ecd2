// Making a post, and reading it.
import server/scenarios { anonymous }
import ../main { with_server }
import ./replies { listed }
import ./requests { paper, post, send_post, sign_up }

with scenarios

test "a member can post a paper, and a stranger can't" {
  with_server(() => {
    reply = send_post(sign_up("ann"), paper("Graphs"))
    expect reply.status() == 201 and reply.text_at("day") == "2027-03-01"
    expect send_post(anonymous(), paper("Graphs")).status() == 401
  })
}

test "the whole lab can read a post, and a stranger can't" {
  with_server(() => {
    id = post(sign_up("ann"), "Graphs", ["Ada"])
    bo = sign_up("bo")
    shown = bo.get("/posts/{id}")
    expect shown.text_at("title") == "Graphs" and shown.text_at("authors.0") == "Ada"
    expect shown.text_at("posted_by") == "ann"
    expect bo.get("/posts/other").status() == 404
    expect anonymous().get("/posts/{id}").status() == 401
  })
}

test "a post with a bad field is refused" {
  with_server(() => {
    ann = sign_up("ann")
    for (field, body) in [
      ("title", paper(" ").finish()),
      ("abstract", paper("Graphs", "a".repeat(10_001)).finish()),
      ("authors[0]", paper("Graphs", authors: [""]).finish()),
      ("authors", paper("Graphs", authors: List.filled_by(201, _ => "Ada")).finish()),
      ("link", paper("Graphs").put("link", "javascript:alert(1)").finish()),
    ] {
      reply = ann.post("/posts", body)
      expect reply.status() == 400 and reply.text_at("field") == field
    }
  })
}

test "a link can have up to 2,000 bytes, and an author 200" {
  with_server(() => {
    ann = sign_up("ann")
    for (extra, status) in [(0, 201), (1, 400)] {
      link = "https://example.com/".pad_end(2_000 + extra, 'x')
      expect send_post(ann, paper("Graphs").put("link", link)).status() == status
      expect send_post(ann, paper("Graphs", authors: ["x".repeat(200 + extra)])).status() == status
    }
  })
}

test "a post that mentions someone unknown is refused" {
  with_server(() => {
    ann = sign_up("ann")
    reply = send_post(ann, paper("Graphs", mentions: ["ann", "boo"]))
    expect reply.status() == 400 and reply.text_at("field") == "mentions[1]"
    expect not ann.get("/pages/today").contains("Graphs")
  })
}

test "whatever fails, a retried post is saved once, along with its mention" {
  with_server(() => {
    (ann, bo) = (sign_up("ann").with_header("idempotency-key", "k"), sign_up("bo"))
    body = paper("Graphs", mentions: ["bo"]).finish()
    _ = simulate(() => ann.post("/posts", body))
    expect ann.post("/posts", body).status() == 201
    page = bo.get("/pages/today")
    expect listed(page, "pinned", "title") == ["Graphs"]
      and listed(page, "uncertain", "title").is_empty()
  })
}
