// Runs the built server on real sockets and files, with a full day of the largest posts.
import error
import exec
import json { Json }
import settings
import unix
import web

data Login is Json { name: Text, password: Text }
data Join is Json { name: Text, password: Text, invitation: Text }
data Invited is Json { invitation: Text }
data Joined is Json { token: Text }
pub data Draft is Json { title: Text, abstract: Text, authors: List<Text>, mentions: List<Text> }
pub data Posted is Json { id: Text, day: Text }
pub data Entry is Json { id: Text }

data Page is Json {
  pinned: List<Entry>,
  likely: List<Entry>,
  uncertain: List<Entry>,
  rest: List<Entry>,
}

pub data Counts is Json { useful: Int, unwanted: Int }
data Summary is Json { counts: Counts }

const password = "a long password"
const posts_in_a_day = 2_000
const marked_posts = 100
const edited_posts = 20

pub fn program() -> exec.Command { settings.program("PROGRAM") else panic("PROGRAM isn't set") }

// Starts the server, and waits until it says that it's ready.
pub fn start(more_settings: [exec.EnvVar] = [], head_name: Setting = "head") -> exec.Child {
  head = [
    exec.EnvVar { name: "HEAD_NAME", value: head_name },
    exec.EnvVar { name: "HEAD_PASSWORD", value: password },
  ]

  options = exec.Start {
    settings: head + more_settings,
    output: :pipe,
    error: :inherit,
    overrides: exec.any_environment(),
  }

  :started(server) = exec.start(program(), options) else panic("the server didn't start")
  if Exec.stream(server, :output)?.next() is none { panic("the server didn't start") }
  server
}

pub fn store(folder: Setting, memory: Setting) -> List<exec.EnvVar> {
  [exec.EnvVar { name: "DATA", value: folder }, exec.EnvVar { name: "STET_MEMORY", value: memory }]
}

fn client(url: Url, token: Text) -> web.Client {
  web.Client { site: web.site(url), auth: web.bearer_from_secret(copy token, url) }
}

pub fn log_in(url: Url, name: Str) -> web.Client {
  login = json.encode(Login { name, password })
  client(url, web.Client { site: web.site(url) }.post_json<Joined>("/login", login).token)
}

pub fn join(url: Url, head: web.Client, name: Str) -> web.Client {
  invitation = head.post_json<Invited>("/invitations", "\{}").invitation
  stranger = web.Client { site: web.site(url) }
  client(
    url,
    stranger.post_json<Joined>("/join", json.encode(Join { name, password, invitation })).token,
  )
}

// Returns distinct words of three characters, which fill four bytes each.
pub fn words(first: Int, count: Size) -> Text {
  List.filled_by(count, i => "{(13_000 + first + i).to_radix(36, 3)} ").join("")
}

pub fn largest_post(number: Int) -> Draft {
  Draft {
    title: words(number, 250),
    abstract: words(number + 250, 2_500),
    authors: List.filled_by(200, i => "{number} {i} ".pad_end(200, 'x')),
    mentions: if number == 0 { ["head", "member0"] } else { ["member0"] },
  }
}

pub fn post(poster: web.Client, draft: Draft) -> Posted {
  poster.post_json<Posted>("/posts", json.encode(draft))
}

// Returns whether a full store refused the write. Any other failure is passed on.
pub fn is_refused(write: fn() fails error.Error) -> Bool {
  write() catch error.Error { code: "507", .. } { return true }
  false
}

// Has new members post these drafts until one is refused, and returns the posts that were made.
pub fn fill(url: Url, head: web.Client, draft: fn(Int) -> Draft) -> List<Posted> {
  posters = List.filled_by(4, i => join(url, head, "member{i}"))
  var posts = List<Posted>()
  while not is_refused(() => posts.push(post(posters[posts.size % 4], draft(posts.size)))) {}
  posts
}

pub fn put(reader: web.Client, path: Url, take body: json.Writer) {
  _ = reader.request(path, web.Request { method: "PUT", body: :json(body.finish()) })
}

pub fn mark(reader: web.Client, post: Posted, is_useful: Bool) {
  verdict = if is_useful { "useful" } else { "unwanted" }
  put(reader, "/posts/{post.id}/mark", json.object().put("verdict", verdict))
}

pub fn delete(caller: web.Client, path: Url) {
  _ = caller.request(path, web.Request { method: "DELETE" })
}

pub fn undo(reader: web.Client, id: Str) { delete(reader, "/posts/{id}/mark") }

pub fn edit_post(poster: web.Client, id: Str, draft: Draft) {
  body = json.object().put("title", draft.title).put("abstract", draft.abstract)
  put(poster, "/posts/{id}", body.put("authors", draft.authors))
}

fn expect_all_marks(reader: web.Client) {
  counts = reader.get_json<Summary>("/filter").counts
  if counts != Counts { useful: 50, unwanted: 50 } { panic("marks are lost") }

  // Every marked post had the first of these words, and every edited post has the second.
  for (word, expected) in [
    (words(1_000, 1), Counts { useful: 40, unwanted: 50 }),
    (words(6_000, 1), Counts { useful: 10, unwanted: 0 }),
  ] {
    if reader.get_json<Summary>("/filter/word/{word.trim()}").counts != expected {
      panic("a mark counts the wrong version of its post")
    }
  }
}

// The first post mentions the head.
fn expect_whole_page(head: web.Client, posts: [Posted]) {
  // Midnight may have passed while it was posting.
  day = posts[0].day
  page = head.get_json<Page>("/pages/{day}")
  shown = page.pinned.size + page.likely.size + page.uncertain.size + page.rest.size
  if shown != posts.count(post => post.day == day) { panic("posts are missing from the page") }
  if page.pinned != [Entry { id: posts[0].id }] { panic("the mention isn't pinned") }
}

// Every post mentions this reader, who has opened none.
fn expect_whole_backlog(reader: web.Client, posts: [Posted]) {
  pinned = reader.get_json<Page>("/pages/9999-12-31").pinned
  if pinned != posts.map(post => Entry { id: post.id }) { panic("a later page lacks mentions") }
}

fn try_a_full_day(url: Url) {
  var server = start()
  head = log_in(url, "head")
  posters = List.filled_by(4, i => join(url, head, "member{i}"))
  posts = List.filled_by(posts_in_a_day, i => {
    posters[i % 4].post_json<Posted>("/posts", json.encode(largest_post(i)))
  })

  for i, post in posts.first_items(marked_posts) { mark(head, post, i < marked_posts / 2) }

  // These get words and authors that none of them had, and the head marks half of them again.
  for i, post in posts.first_items(edited_posts) {
    edit_post(posters[i % 4], post.id, largest_post(5_000 + i))
    if i % 2 == 0 { mark(head, post, true) }
  }

  // All of that is really on the disk.
  _ = exec.stop(server, :kill, 0s)
  server = start()
  expect_all_marks(head)
  expect_all_marks(join(url, head, "newcomer"))
  expect_whole_page(head, posts)
  expect_whole_backlog(posters[0], posts)

  // On Windows, :term is a kill.
  stopped = exec.stop(server, :term, 10s)
  if stopped is not :exited(0) and Process.system() is not :windows {
    panic("the server didn't stop cleanly")
  }
}

// About 1,000 of the longest abstracts fill this much memory. Their page is slow to score, but
// small, since a server that's this full answers 503 to a read that needs much more.
fn try_a_full_store(url: Url) {
  server = start(store("full", "300M"))
  head = log_in(url, "head")
  posts = fill(url, head, number => Draft { ..largest_post(number), title: "Short", authors: [] })
  expect_whole_page(head, posts)
  _ = exec.stop(server, :kill, 0s)
}

fn main() {
  url = settings.url("URL") else panic("URL isn't set")
  try_a_full_day(url)
  try_a_full_store(url)
}
