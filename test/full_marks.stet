// Marks edited posts again in a full store, whose answers mustn't show what others have marked.
import web
import ./harness {
  Counts, Draft, Posted, edit_post, fill, is_refused, join, join_posters, kill, largest_post,
  log_in, mark, post, server_url, start, store, summary, undo, words,
}

type OtherMark = nobody | before_edit | after_edit

fn draft(first_word: Int, count: Size) -> Draft {
  Draft { title: "A", abstract: words(first_word, count), authors: [] }
}

fn expect_all_refused(reader: web.Client, posts: [Posted]) {
  answers = posts.map(posted => is_refused(() => mark(reader, posted.id, true)))
  if Set.of(answers).size != 1 { panic("a refusal shows who has marked a post") }
  if not answers[0] { panic("a full store took a mark") }
}

fn main() {
  url = server_url()
  server = start(store("data", "300M"))
  head = log_in(url, "head")
  (ann, bo) = (join(url, head, "ann"), join(url, head, "bo"))
  (cy, eve) = (join(url, head, "cy"), join(url, head, "eve"))

  // Each of these posts has words of its own.
  var anns = List<Posted>()
  for new_words in [500, 100, 1_500] {
    for other in OtherMark.all {
      first = 2_500 * anns.size
      posted = post(bo, draft(first, 1_000))
      mark(ann, posted.id, true)
      if other is :before_edit { mark(cy, posted.id, true) }
      edit_post(bo, posted.id, draft(first + 1_000, Size(new_words)))
      if other is :after_edit { mark(cy, posted.id, true) }
      anns.push(posted)
    }
  }

  // Eve copies the words of two of Bo's posts, and Cy has only marked the first.
  eves = List.filled_by(2, i => {
    first = 25_000 + 200 * i
    (own, copied) = (post(eve, draft(first, 40)), post(bo, draft(first + 40, 100)))
    if i == 0 { mark(cy, copied.id, true) }
    mark(eve, own.id, true)
    edit_post(eve, own.id, draft(first + 40, 100))
    own
  })

  _ = fill(join_posters(url, head), i => largest_post(i, mentions: ["ann"]))
  expect_all_refused(eve, eves)
  for group in anns.chunks(OtherMark.all.size) { expect_all_refused(ann, group) }

  for posted in anns { undo(ann, posted.id) }
  if summary(ann).marked != Counts { useful: 0, unwanted: 0 } {
    panic("undoing the marks left some counts")
  }

  kill(server)
}
