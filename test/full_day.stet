// Runs the built server on real sockets and files, with a full day of the largest posts.
import exec
import json { Json }
import settings
import unix
import web
import ./harness {
  Counts, Draft, Entry, Posted, edit_post, fill, join, largest_post, log_in, mark, start, store,
  words,
}

data Page is Json {
  pinned: List<Entry>,
  likely: List<Entry>,
  uncertain: List<Entry>,
  rest: List<Entry>,
}

data Summary is Json { counts: Counts }

const posts_in_a_day = 2_000
const marked_posts = 100
const edited_posts = 20

fn expect_all_marks(reader: web.Client) {
  counts = reader.get_json<Summary>("/filter").counts
  if counts != Counts { useful: 50, unwanted: 50 } { panic("marks are lost") }

  // Every marked post had the first of these words, and every edited post has the second.
  for (word, expected) in [
    (words(1_000, 1), Counts { useful: 40, unwanted: 50 }),
    (words(6_000, 1), Counts { useful: 10, unwanted: 0 }),
  ] {
    if reader.get_json<Summary>("/filter/word/{word.trim()}").counts != expected {
      panic("a mark counts the wrong version of its post")
    }
  }
}

// The first post mentions the head.
fn expect_whole_page(head: web.Client, posts: [Posted]) {
  // Midnight may have passed while it was posting.
  day = posts[0].day
  page = head.get_json<Page>("/pages/{day}")
  shown = page.pinned.size + page.likely.size + page.uncertain.size + page.rest.size
  if shown != posts.count(post => post.day == day) { panic("posts are missing from the page") }
  if page.pinned != [Entry { id: posts[0].id }] { panic("the mention isn't pinned") }
}

// Every post mentions this reader, who has opened none.
fn expect_whole_backlog(reader: web.Client, posts: [Posted]) {
  pinned = reader.get_json<Page>("/pages/9999-12-31").pinned
  if pinned != posts.map(post => Entry { id: post.id }) { panic("a later page lacks mentions") }
}

fn try_a_full_day(url: Url) {
  var server = start()
  head = log_in(url, "head")
  posters = List.filled_by(4, i => join(url, head, "member{i}"))
  posts = List.filled_by(posts_in_a_day, i => {
    posters[i % 4].post_json<Posted>("/posts", json.encode(largest_post(i)))
  })

  for i, post in posts.first_items(marked_posts) { mark(head, post, i < marked_posts / 2) }

  // These get words and authors that none of them had, and the head marks half of them again.
  for i, post in posts.first_items(edited_posts) {
    edit_post(posters[i % 4], post.id, largest_post(5_000 + i))
    if i % 2 == 0 { mark(head, post, true) }
  }

  // All of that is really on the disk.
  _ = exec.stop(server, :kill, 0s)
  server = start()
  expect_all_marks(head)
  expect_all_marks(join(url, head, "newcomer"))
  expect_whole_page(head, posts)
  expect_whole_backlog(posters[0], posts)

  // On Windows, :term is a kill.
  stopped = exec.stop(server, :term, 10s)
  if stopped is not :exited(0) and Process.system() is not :windows {
    panic("the server didn't stop cleanly")
  }
}

// About 1,000 of the longest abstracts fill this much memory. Their page is slow to score, but
// small, since a server that's this full answers 503 to a read that needs much more.
fn try_a_full_store(url: Url) {
  server = start(store("full", "300M"))
  head = log_in(url, "head")
  posts = fill(url, head, number => Draft { ..largest_post(number), title: "Short", authors: [] })
  expect_whole_page(head, posts)
  _ = exec.stop(server, :kill, 0s)
}

fn main() {
  url = settings.url("URL") else panic("URL isn't set")
  try_a_full_day(url)
  try_a_full_store(url)
}
