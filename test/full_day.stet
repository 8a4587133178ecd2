// Runs the built server on real sockets and files, with a full day of the largest posts.
import exec
import json { Json }
import unix
import web
import ./harness {
  Counts, Draft, Entry, Posted, edit_post, fill, join, join_posters, kill, largest_post, log_in,
  mark, post, server_url, start, store, summary, tally, words,
}

data Page is Json {
  pinned: List<Entry>,
  likely: List<Entry>,
  uncertain: List<Entry>,
  rest: List<Entry>,
}

const posts_in_a_day = 2_000
const marked_posts = 100
const edited_posts = 20

// Every post mentions Ann, and the first mentions the head too.
fn days_post(number: Int) -> Draft {
  largest_post(number, mentions: if number == 0 { ["head", "ann"] } else { ["ann"] })
}

fn expect_all_marks(reader: web.Client) {
  if summary(reader).counts != Counts { useful: 50, unwanted: 50 } { panic("marks are lost") }

  // Every marked post had the first of these words, and every edited post has the second.
  for (word, expected) in [
    (words(1_000, 1), Counts { useful: 40, unwanted: 50 }),
    (words(6_000, 1), Counts { useful: 10, unwanted: 0 }),
  ] {
    if tally(reader, "word", word.trim()).counts != expected {
      panic("a mark counts the wrong version of its post")
    }
  }
}

fn expect_whole_page(head: web.Client, posts: [Posted]) {
  // Midnight may have passed while it was posting.
  day = posts[0].day
  page = head.get_json<Page>("/pages/{day}")
  shown = page.pinned.size + page.likely.size + page.uncertain.size + page.rest.size
  if shown != posts.count(posted => posted.day == day) { panic("posts are missing from the page") }
  if page.pinned != [Entry { id: posts[0].id }] { panic("the mention isn't pinned") }
}

fn expect_whole_backlog(ann: web.Client, posts: [Posted]) {
  pinned = ann.get_json<Page>("/pages/9999-12-31").pinned
  if pinned != posts.map(posted => Entry { id: posted.id }) { panic("a later page lacks mentions") }
}

fn try_a_full_day(url: Url) {
  var server = start()
  head = log_in(url, "head")
  (ann, posters) = (join(url, head, "ann"), join_posters(url, head))
  posts = List.filled_by(posts_in_a_day, i => post(posters[i % 4], days_post(i)))

  for i, posted in posts.first_items(marked_posts) { mark(head, posted.id, i < marked_posts / 2) }

  // These get words and authors that none of them had, and the head marks half of them again.
  for i, posted in posts.first_items(edited_posts) {
    edit_post(posters[i % 4], posted.id, largest_post(5_000 + i))
    if i % 2 == 0 { mark(head, posted.id, true) }
  }

  // All of that is really on the disk.
  kill(server)
  server = start()
  expect_all_marks(head)
  expect_all_marks(join(url, head, "newcomer"))
  expect_whole_page(head, posts)
  expect_whole_backlog(ann, posts)

  // On Windows, :term is a kill.
  stopped = exec.stop(server, :term, 10s)
  if stopped is not :exited(0) and Process.system() is not :windows {
    panic("the server didn't stop cleanly")
  }
}

// About 1,000 of the longest abstracts fill this much memory. Their page is slow to score, but
// small, since a server that's this full answers 503 to a read that needs much more.
fn try_a_full_store(url: Url) {
  server = start(store("full", "300M"))
  head = log_in(url, "head")
  _ = join(url, head, "ann")
  posts = fill(join_posters(url, head), i => Draft { ..days_post(i), title: "Short", authors: [] })
  expect_whole_page(head, posts)
  kill(server)
}

fn main() {
  url = server_url()
  try_a_full_day(url)
  try_a_full_store(url)
}
