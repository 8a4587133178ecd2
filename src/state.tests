import time
import ./counts { Counts, Weighted }
import ./features { Feature }
import ./posts { Paper, Post }

test "a removed member's data is deleted in batches, and nobody else's is" {
  var state = State {}, tx = saved_state.fake_tx("ann", Moment.epoch())
  (ann, bo) = (readers.of_change(tx), readers.of_change(saved_state.fake_tx("bo", Moment.epoch())))
  (day, graph) = (time.date(Moment.epoch()), Feature { kind: :word, text: "graph" })
  for n in 0..30 {
    abstract = List.filled_by(100, i => "w{n}x{i}").join(" ")
    post = Post(Paper { title: "Graph", abstract, authors: [] }, "bo", "bo", day)
    state.posts.add("{n}", post)
    for reader in [ann, bo] {
      state.filters.set_mark(reader, "{n}", 0, post.features, :useful)
      state.pins.mention(reader.id, "{n}", day)
      state.pins.open(reader, "{n}")
    }
  }

  state.filters.start(ann)
  state.filters.correct(ann, graph, Counts {})
  for reader in [ann, bo] { state.filters.set_lab_weight(reader, 25) }

  var batches = 0
  while state.forget_member(edit tx, "ann") { batches += 1 }
  expect batches > 4
  expect state.filters.extremes(ann, 1).is_empty()
    and state.filters.total(ann).counts(100) == Weighted {}
  expect state.filters.mark(ann, "0") is none
  expect state.filters.lab_weight(ann) == 100 and state.filters.lab_weight(bo) == 25
  expect state.filters.tally(bo, graph).counts(100) == Weighted { useful: 30 }
  for n in 0..30 {
    expect state.pins.pin(ann, "{n}") is none and not state.pins.is_opened(ann, "{n}")
    expect state.pins.pin(bo, "{n}") == :mention and state.pins.is_opened(bo, "{n}")
  }
}
