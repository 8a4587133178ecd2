// These tests run the real server on a simulated network, disk and clock, which starts on
// 2027-03-01.
import json
import tasks
import server/access_test { Customer }
import server/request_search
import server/scenarios { Reply, TestClient, anonymous, as_user, wait }

with scenarios

fn with_server(scene: fn()) {
  scenarios.run(main, settings: ["HEAD_NAME=head", "HEAD_PASSWORD=head password"], scene)
}

fn log_in(name: Str) -> TestClient {
  login = json.object().put("name", name).put("password", "{name} password")
  as_user(name).with_login(anonymous().post("/login", login.finish()))
}

fn invite() -> Text {
  log_in("head").post("/invitations", "").text_at("invitation")
}

fn join(name: Str, invitation: Str) -> Reply {
  form = json.object().put("name", name).put("password", "{name} password")
  anonymous().post("/join", form.put("invitation", invitation).finish())
}

fn sign_up(name: Str) -> TestClient { as_user(name).with_login(join(name, invite())) }

test "an invitation from the head lets one person join, within a week" {
  with_server(() => {
    (first, second) = (invite(), invite())
    expect join("ann", "guess").status() == 403
    expect join("head", "guess").status() == 403  // A stranger can't tell that the name is taken.
    expect join("head", first).status() == 409
    expect join("ann", first).status() == 201
    expect join("bo", first).status() == 403
    expect log_in("ann").post("/invitations", "").status() == 403
    wait(168h)
    expect join("bo", second).status() == 403
  })
}

test "when two people use one invitation at once, only one gets in" {
  with_server(() => {
    code = invite()
    statuses = simulate(only: [], () => tasks.map_index(2, i => join("member{i}", code).status()))
    expect statuses.sorted() == [201, 403]
  })
}

fn paper(title: Str, abstract: Str = "On it.", authors: List<Text> = []) -> json.Writer {
  json.object().put("title", title).put("abstract", abstract).put("authors", authors)
}

test "a member can post a paper, and a stranger can't" {
  with_server(() => {
    reply = sign_up("ann").post("/posts", paper("Graphs").finish())
    expect reply.status() == 201 and reply.text_at("day") == "2027-03-01"
    expect anonymous().post("/posts", paper("Graphs").finish()).status() == 401
  })
}

test "the whole lab can read a post, and a stranger can't" {
  with_server(() => {
    id = sign_up("ann").post("/posts", paper("Graphs", authors: ["Ada"]).finish()).text_at("id")
    bo = sign_up("bo")
    shown = bo.get("/posts/{id}")
    expect shown.text_at("title") == "Graphs" and shown.text_at("authors.0") == "Ada"
    expect shown.text_at("posted_by") == "ann"
    expect bo.get("/posts/other").status() == 404
    expect anonymous().get("/posts/{id}").status() == 401
  })
}

test "a post with a bad field is refused" {
  with_server(() => {
    ann = sign_up("ann")
    for (field, body) in [
      ("title", paper(" ").finish()),
      ("abstract", paper("Graphs", "a".repeat(10_001)).finish()),
      ("authors[0]", paper("Graphs", authors: [""]).finish()),
      ("link", paper("Graphs").put("link", "javascript:alert(1)").finish()),
    ] {
      reply = ann.post("/posts", body)
      expect reply.status() == 400 and reply.text_at("field") == field
    }
  })
}

// Each member is a customer, whose own data the others mustn't reach.
fn set_up_customer(name: Str) -> Customer {
  Customer { people: [sign_up(name)], staff: [log_in("head")], staff_only: ["POST /invitations"] }
}

test "no sequence of requests breaks a rule, panics or gets a 500" (seed: request_search.Seed) {
  request_search.run(with_server, seed, set_up_customer)
}
