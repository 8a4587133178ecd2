// The requests that many scenes send. Everyone's password is their name and then " password".
import json
import server/scenarios { Reply, TestClient, anonymous, as_user, start }

pub fn log_in(name: Str) -> TestClient {
  login = json.object().put("name", name).put("password", "{name} password")
  as_user(name).with_login(anonymous().post("/login", login.finish()))
}

pub fn invite() -> Text {
  log_in("head").post("/invitations", "").text_at("invitation")
}

pub fn join(name: Str, invitation: Str) -> Reply {
  form = json.object().put("name", name).put("password", "{name} password")
  anonymous().post("/join", form.put("invitation", invitation).finish())
}

pub fn sign_up(name: Str) -> TestClient { as_user(name).with_login(join(name, invite())) }

// Restarts the server with a new head, and logs them in.
pub fn appoint(name: Str) -> TestClient {
  start(["HEAD_NAME={name}", "HEAD_PASSWORD={name} password"])
  log_in(name)
}

// The body of a post or an edit. "On it." has no word that counts.
pub fn paper(
  title: Str,
  abstract: Str = "On it.",
  authors: List<Text> = [],
  mentions: List<Text>? = none,
) -> json.Writer {
  body = json.object().put("title", title).put("abstract", abstract).put("authors", authors)
  if mentions is some(names) { body.put("mentions", names) } else { body }
}

pub fn send_post(poster: TestClient, take body: json.Writer) -> Reply {
  poster.post("/posts", body.finish())
}

// Returns the new post's id.
pub fn post(
  poster: TestClient,
  title: Str,
  authors: List<Text> = [],
  mentions: List<Text>? = none,
) -> Text {
  send_post(poster, paper(title, authors: authors, mentions: mentions)).text_at("id")
}

pub fn edit_post(editor: TestClient, id: Str, take body: json.Writer) -> Reply {
  editor.put("/posts/{id}", body.finish())
}

// This and the next two return the reply's status.
pub fn mark(reader: TestClient, id: Str, verdict: Str) -> Int {
  reader.put("/posts/{id}/mark", json.object().put("verdict", verdict).finish()).status()
}

pub fn undo(reader: TestClient, id: Str) -> Int { reader.delete("/posts/{id}/mark").status() }

pub fn set_weight(reader: TestClient, percent: Int) -> Int {
  reader.put("/filter/lab_weight", json.object().put("percent", percent).finish()).status()
}

// `feature` is a kind and a text, as in "word/graph".
pub fn correct(reader: TestClient, feature: Str, useful: Int, unwanted: Int) -> Reply {
  counts = json.object().put("useful", useful).put("unwanted", unwanted)
  reader.put("/filter/{feature}/correction", counts.finish())
}
