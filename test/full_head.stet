// Has the head try to overfill the built server's store, which mustn't lock its members out.
import error
import exec
import json
import settings
import tasks
import ./harness {
  Draft, Posted, delete, fill, is_refused, join, largest_post, log_in, mark, post, put, start,
  store, undo, words,
}

fn expect_ann_is_served(url: Url, marked: Posted, weight: Int) {
  ann = log_in(url, "ann")
  undo(ann, marked.id)
  put(ann, "/filter/lab_weight", json.object().put("percent", weight))
}

fn try_adding_to_a_full_store(url: Url) {
  var server = start(store("full", "300M"))
  head = log_in(url, "head")
  (ann, _) = (join(url, head, "ann"), join(url, head, "cy"))
  marked = List.filled_by(4, i => post(ann, Draft { ..largest_post(i), mentions: [] }))
  for posted in marked { mark(ann, posted, true) }

  posts = fill(url, head, largest_post)
  for i in 0..100 { _ = is_refused(() => _ = post(head, largest_post(i))) }
  for posted in posts[..100] { _ = is_refused(() => mark(head, posted, true)) }
  for i in 0..450 {
    ordinary = Draft { title: "A", abstract: words(i, 200), authors: [], mentions: [] }
    _ = is_refused(() => _ = post(head, ordinary))
  }

  expect_ann_is_served(url, marked[0], 25)
  delete(head, "/members/cy")

  _ = exec.stop(server, :kill, 0s)
  server = start(store("full", "300M"))
  expect_ann_is_served(url, marked[1], 50)
  _ = exec.stop(server, :kill, 0s)
}

// These all arrive while there's room for just some of them.
fn try_many_posts_at_once(url: Url) {
  server = start(store("burst", "256M"))
  head = log_in(url, "head")
  ann = join(url, head, "ann")

  // These take the most memory to undo. Each ligature is spelled out in 33 bytes.
  marked = List.filled_by(30, n => {
    authors = List.filled_by(200, i => "{n} {i} " + "\u{fdfa}".repeat(64))
    post(ann, Draft { ..largest_post(n), authors, mentions: [] })
  })

  for posted in marked { mark(ann, posted, true) }

  poster = join(url, head, "member0")
  for i in 0..140 { _ = post(poster, largest_post(i)) }
  tasks.each_index(200, i => {
    _ = post(head, largest_post(i)) catch error.Error { code: "503" | "507", .. } {}
  })

  while not is_refused(() => _ = post(ann, largest_post(1))) {}
  expect_ann_is_served(url, marked[0], 25)
  tasks.each_index(marked.size, i => undo(ann, marked[i].id))
  _ = exec.stop(server, :kill, 0s)
}

fn main() {
  url = settings.url("URL") else panic("URL isn't set")
  try_many_posts_at_once(url)
  try_adding_to_a_full_store(url)
}
