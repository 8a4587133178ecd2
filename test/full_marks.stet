// Marks edited posts again in a full store, whose answers mustn't show what others have marked.
import exec
import json { Json }
import settings
import web
import ./harness {
  Counts, Draft, Posted, edit_post, fill, is_refused, join, join_posters, largest_post, log_in,
  mark, post, start, store, undo, words,
}

data Summary is Json { marked: Counts }

type OtherMark = nobody | before_edit | after_edit

fn draft(first_word: Int, count: Size) -> Draft {
  Draft { title: "A", abstract: words(first_word, count), authors: [] }
}

fn expect_all_refused(reader: web.Client, posts: [Posted]) {
  answers = posts.map(posted => is_refused(() => mark(reader, posted, true)))
  if Set.of(answers).size != 1 { panic("a refusal shows who has marked a post") }
  if not answers[0] { panic("a full store took a mark") }
}

fn main() {
  url = settings.url("URL") else panic("URL isn't set")
  server = start(store("data", "300M"))
  head = log_in(url, "head")
  (ann, bo) = (join(url, head, "ann"), join(url, head, "bo"))
  (cy, eve) = (join(url, head, "cy"), join(url, head, "eve"))

  // Each of these posts has words of its own.
  var anns = List<Posted>()
  for new_words in [500, 100, 1_500] {
    for other in OtherMark.all {
      first = 2_500 * anns.size
      posted = post(bo, draft(first, 1_000))
      mark(ann, posted, true)
      if other is :before_edit { mark(cy, posted, true) }
      edit_post(bo, posted.id, draft(first + 1_000, Size(new_words)))
      if other is :after_edit { mark(cy, posted, true) }
      anns.push(posted)
    }
  }

  // Eve copies the words of two of Bo's posts, and Cy has only marked the first.
  eves = List.filled_by(2, i => {
    first = 25_000 + 200 * i
    (own, copied) = (post(eve, draft(first, 40)), post(bo, draft(first + 40, 100)))
    if i == 0 { mark(cy, copied, true) }
    mark(eve, own, true)
    edit_post(eve, own.id, draft(first + 40, 100))
    own
  })

  _ = fill(join_posters(url, head), i => largest_post(i, mentions: ["ann"]))
  expect_all_refused(eve, eves)
  for group in anns.chunks(OtherMark.all.size) { expect_all_refused(ann, group) }

  for posted in anns { undo(ann, posted.id) }
  if ann.get_json<Summary>("/filter").marked != Counts { useful: 0, unwanted: 0 } {
    panic("undoing the marks left some counts")
  }

  _ = exec.stop(server, :kill, 0s)
}
