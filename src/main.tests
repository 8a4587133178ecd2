// These tests run the real server on a simulated network, disk and clock, which starts on
// 2027-03-01.
import json
import server/access_test { Customer }
import server/request_search
import server/scenarios { Reply, TestClient, anonymous, as_user }

with scenarios

fn with_server(scene: fn()) { scenarios.run(main, scene) }

fn sign_up(name: Str) -> TestClient {
  as_user(name).with_login(anonymous().post("/join", "name={name}&password={name}+password", :form))
}

fn paper(title: Str, abstract: Str = "On it.", authors: List<Text> = []) -> json.Writer {
  json.object().put("title", title).put("abstract", abstract).put("authors", authors)
}

test "a member can post a paper, and a stranger can't" {
  with_server(() => {
    reply = sign_up("ann").post("/posts", paper("Graphs").finish())
    expect reply.status() == 201 and reply.text_at("day") == "2027-03-01"
    expect anonymous().post("/posts", paper("Graphs").finish()).status() == 401
  })
}

test "a post with a bad field is refused" {
  with_server(() => {
    ann = sign_up("ann")
    for (field, body) in [
      ("title", paper(" ").finish()),
      ("abstract", paper("Graphs", "a".repeat(10_001)).finish()),
      ("authors[0]", paper("Graphs", authors: [""]).finish()),
      ("link", paper("Graphs").put("link", "javascript:alert(1)").finish()),
    ] {
      reply = ann.post("/posts", body)
      expect reply.status() == 400 and reply.text_at("field") == field
    }
  })
}

// Each member is a customer, whose own data the others mustn't reach.
fn set_up_customer(name: Str) -> Customer { Customer { people: [sign_up(name)] } }

test "no sequence of requests breaks a rule, panics or gets a 500" (seed: request_search.Seed) {
  request_search.run(with_server, seed, set_up_customer)
}
