// What the scripts share: starting the built server, calling it and filling its store.
import error
import exec
import json { Json }
import settings
import web

data Login is Json { name: Text, password: Text }
data Join is Json { name: Text, password: Text, invitation: Text }
data Invited is Json { invitation: Text }
data Joined is Json { token: Text }

pub data Draft is Json {
  title: Text,
  abstract: Text,
  authors: List<Text>,
  mentions: List<Text> = [],
}

pub data Posted is Json { id: Text, day: Text }
pub data Entry is Json { id: Text }
pub data Counts is Json { useful: Int, unwanted: Int }

// Parts of a whole filter, and of one word or author. A weight mustn't leave `counts` a fraction.
pub data Summary is Json { lab_weight: Int, counts: Counts, from_lab: Counts, marked: Counts }
pub data Tally is Json { counts: Counts, marked: Counts }

const password = "a long password"

pub fn server_url() -> Url { settings.url("URL") else panic("URL isn't set") }

pub fn program() -> exec.Command { settings.program("PROGRAM") else panic("PROGRAM isn't set") }

// Starts the server, and waits until it says that it's ready.
pub fn start(more_settings: [exec.EnvVar] = [], head_name: Setting = "head") -> exec.Child {
  head = [
    exec.EnvVar { name: "HEAD_NAME", value: head_name },
    exec.EnvVar { name: "HEAD_PASSWORD", value: password },
  ]

  options = exec.Start {
    settings: head + more_settings,
    output: :pipe,
    error: :inherit,
    overrides: exec.any_environment(),
  }

  :started(server) = exec.start(program(), options) else panic("the server didn't start")
  if Exec.stream(server, :output)?.next() is none { panic("the server didn't start") }
  server
}

pub fn kill(server: exec.Child) { _ = exec.stop(server, :kill, 0s) }

// The settings for a store in this folder, with this memory limit.
pub fn store(folder: Setting, memory: Setting) -> List<exec.EnvVar> {
  [exec.EnvVar { name: "DATA", value: folder }, exec.EnvVar { name: "STET_MEMORY", value: memory }]
}

fn client(url: Url, token: Text) -> web.Client {
  web.Client { site: web.site(url), auth: web.bearer_from_secret(copy token, url) }
}

pub fn log_in(url: Url, name: Str) -> web.Client {
  login = json.encode(Login { name, password })
  client(url, web.Client { site: web.site(url) }.post_json<Joined>("/login", login).token)
}

pub fn join(url: Url, head: web.Client, name: Str) -> web.Client {
  invitation = head.post_json<Invited>("/invitations", "\{}").invitation
  stranger = web.Client { site: web.site(url) }
  client(
    url,
    stranger.post_json<Joined>("/join", json.encode(Join { name, password, invitation })).token,
  )
}

// At 500 posts each, it takes four members to make a full day's.
pub fn join_posters(url: Url, head: web.Client) -> List<web.Client> {
  List.filled_by(4, i => join(url, head, "poster{i}"))
}

// In base 36 this is "a14". From there on, every word begins with a letter, so none is a plain
// number, which a filter would ignore.
const first_word = 13_000

// Returns distinct words of three characters, which fill four bytes each.
pub fn words(skipped: Int, count: Size) -> Text {
  List.filled_by(count, i => "{(first_word + skipped + i).to_radix(36, 3)} ").join("")
}

// The title, the abstract and the authors are all as long as they may be.
pub fn largest_post(number: Int, mentions: List<Text> = []) -> Draft {
  Draft {
    title: words(number, 250),
    abstract: words(number + 250, 2_500),
    authors: List.filled_by(200, i => "{number} {i} ".pad_end(200, 'x')),
    mentions,
  }
}

pub fn post(poster: web.Client, draft: Draft) -> Posted {
  poster.post_json<Posted>("/posts", json.encode(draft))
}

// Returns whether a full store refused the write. Any other failure is passed on.
pub fn is_refused(write: fn() fails error.Error) -> Bool {
  write() catch error.Error { code: "507", .. } { return true }
  false
}

// Has them post these drafts in turn until one is refused, and returns the posts that were made.
pub fn fill(posters: [web.Client], draft: fn(Int) -> Draft) -> List<Posted> {
  var posts = List<Posted>()
  loop {
    poster = posters[posts.size % posters.size]
    if is_refused(() => posts.push(post(poster, draft(posts.size)))) { return posts }
  }
}

fn put(caller: web.Client, path: Url, take body: json.Writer) {
  _ = caller.request(path, web.Request { method: "PUT", body: :json(body.finish()) })
}

pub fn mark(reader: web.Client, id: Str, is_useful: Bool) {
  verdict = if is_useful { "useful" } else { "unwanted" }
  put(reader, "/posts/{id}/mark", json.object().put("verdict", verdict))
}

pub fn delete(caller: web.Client, path: Url) {
  _ = caller.request(path, web.Request { method: "DELETE" })
}

pub fn undo(reader: web.Client, id: Str) { delete(reader, "/posts/{id}/mark") }

pub fn edit_post(poster: web.Client, id: Str, draft: Draft) {
  body = json.object().put("title", draft.title).put("abstract", draft.abstract)
  put(poster, "/posts/{id}", body.put("authors", draft.authors))
}

pub fn set_weight(reader: web.Client, percent: Int) {
  put(reader, "/filter/lab_weight", json.object().put("percent", percent))
}

pub fn summary(reader: web.Client) -> Summary { reader.get_json<Summary>("/filter") }

pub fn tally(reader: web.Client, kind: Str, text: Str) -> Tally {
  reader.get_json<Tally>("/filter/{kind}/{text}")
}
