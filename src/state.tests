import time
import ./counts { Counts, Weighted }
import ./posts { Paper, Post }
import ./samples { reader, tx_for, word }

test "a removed member's data is deleted in batches, and nobody else's is" {
  var state = State {}, tx = tx_for("ann")
  (ann, bo) = (reader("ann"), reader("bo"))
  (day, graph) = (time.date(Moment.epoch()), word("graph"))
  for n in 0..30 {
    abstract = List.filled_by(100, i => "w{n}x{i}").join(" ")
    post = Post(Paper { title: "Graph", abstract, authors: [] }, "bo", "bo", day)
    state.posts.add("{n}", post)
    for member in [ann, bo] {
      state.filters.set_mark(member, "{n}", 0, post.features, :useful)
      state.pins.mention(member.id, "{n}", day)
      state.pins.open(member, "{n}")
    }
  }

  state.filters.start(ann)
  state.filters.correct(ann, graph, Counts {})
  for member in [ann, bo] { state.filters.set_lab_weight(member, 25) }

  var batches = 0
  while state.forget_member(edit tx, "ann") { batches += 1 }
  expect batches > 4
  expect state.filters.extremes(ann, 1).is_empty()
    and state.filters.total(ann).counts(100) == Weighted {}
  expect state.filters.mark(ann, "0") is none
  expect state.filters.lab_weight(ann) == 100 and state.filters.lab_weight(bo) == 25
  expect state.filters.tally(bo, graph).counts(100) == Weighted { useful: 30 }
  for n in 0..30 {
    expect state.pins.pin(ann, "{n}") is none and not state.pins.is_opened(ann, "{n}")
    expect state.pins.pin(bo, "{n}") == :mention and state.pins.is_opened(bo, "{n}")
  }
}
