// Has the head try to overfill the built server's store, which mustn't lock its members out.
import error
import tasks
import ./harness {
  Draft, Posted, delete, fill, is_refused, join, join_posters, kill, largest_post, log_in, mark,
  post, server_url, set_weight, start, store, undo, words,
}

fn expect_ann_is_served(url: Url, marked: Posted, weight: Int) {
  ann = log_in(url, "ann")
  undo(ann, marked.id)
  set_weight(ann, weight)
}

fn try_adding_to_a_full_store(url: Url) {
  var server = start(store("full", "300M"))
  head = log_in(url, "head")
  (ann, _) = (join(url, head, "ann"), join(url, head, "cy"))
  marked = List.filled_by(4, i => post(ann, largest_post(i)))
  for posted in marked { mark(ann, posted.id, true) }

  posts = fill(join_posters(url, head), i => largest_post(i, mentions: ["ann"]))
  for i in 0..100 {
    _ = is_refused(() => _ = post(head, largest_post(i, mentions: ["ann"])))
  }

  for posted in posts[..100] { _ = is_refused(() => mark(head, posted.id, true)) }
  for i in 0..450 {
    ordinary = Draft { title: "A", abstract: words(i, 200), authors: [] }
    _ = is_refused(() => _ = post(head, ordinary))
  }

  expect_ann_is_served(url, marked[0], 25)
  delete(head, "/members/cy")

  kill(server)
  server = start(store("full", "300M"))
  expect_ann_is_served(url, marked[1], 50)
  kill(server)
}

// These all arrive while there's room for just some of them.
fn try_many_posts_at_once(url: Url) {
  server = start(store("burst", "256M"))
  head = log_in(url, "head")
  ann = join(url, head, "ann")

  // These take the most memory to undo. Each ligature is spelled out in 33 bytes.
  marked = List.filled_by(30, n => {
    authors = List.filled_by(200, i => "{n} {i} " + "\u{fdfa}".repeat(64))
    post(ann, Draft { ..largest_post(n), authors })
  })

  for posted in marked { mark(ann, posted.id, true) }

  bo = join(url, head, "bo")
  for i in 0..140 { _ = post(bo, largest_post(i, mentions: ["ann"])) }
  tasks.each_index(200, i => {
    draft = largest_post(i, mentions: ["ann"])
    _ = post(head, draft) catch error.Error { code: "503" | "507", .. } {}
  })

  while not is_refused(() => _ = post(ann, largest_post(1, mentions: ["ann"]))) {}
  expect_ann_is_served(url, marked[0], 25)
  tasks.each_index(marked.size, i => undo(ann, marked[i].id))
  kill(server)
}

fn main() {
  url = server_url()
  try_many_posts_at_once(url)
  try_adding_to_a_full_store(url)
}
