// Has the head try to overfill the built server's store, which mustn't lock its members out.
import exec
import json
import settings
import ./run {
  Draft, Posted, delete, fill, is_refused, join, largest_post, log_in, mark, post, put, start,
  store, undo, words,
}

fn expect_ann_is_served(url: Url, marked: Posted, weight: Int) {
  ann = log_in(url, "ann")
  undo(ann, marked.id)
  put(ann, "/filter/lab_weight", json.object().put("percent", weight))
}

fn try_adding_to_a_full_store(url: Url) {
  var server = start(store("full", "300M"))
  head = log_in(url, "head")
  (ann, _) = (join(url, head, "ann"), join(url, head, "cy"))
  marked = List.filled_by(4, i => post(ann, Draft { ..largest_post(i), mentions: [] }))
  for posted in marked { mark(ann, posted, true) }

  posts = fill(url, head, largest_post)
  for i in 0..100 { _ = is_refused(() => _ = post(head, largest_post(i))) }
  for posted in posts[..100] { _ = is_refused(() => mark(head, posted, true)) }
  for i in 0..450 {
    ordinary = Draft { title: "A", abstract: words(i, 200), authors: [], mentions: [] }
    _ = is_refused(() => _ = post(head, ordinary))
  }

  expect_ann_is_served(url, marked[0], 25)
  delete(head, "/members/cy")

  _ = exec.stop(server, :kill, 0s)
  server = start(store("full", "300M"))
  expect_ann_is_served(url, marked[1], 50)
  _ = exec.stop(server, :kill, 0s)
}

fn main() {
  url = settings.url("URL") else panic("URL isn't set")
  try_adding_to_a_full_store(url)
}
