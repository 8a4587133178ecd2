fn word(text: Str) -> Feature { Feature { kind: :word, text } }

fn Pool.start_of(self, text: Str) -> Counts? { Map.of_pairs(@starting_counts()).get(word(text)) }

test "a pool of up to 200 marks is copied as it is" {
  var pool = Pool {}
  for _ in 0..199 { pool.remark(Set.of([word("graph")]), none, :useful) }
  pool.remark(Set.of([word("yeast")]), none, :unwanted)
  expect pool.starting_total() == Counts { useful: 199, unwanted: 1 }
  expect pool.start_of("graph") == Counts { useful: 199 }
  expect pool.start_of("yeast") == Counts { unwanted: 1 }
}

test "a larger pool keeps its proportions, and is worth 200 marks" {
  var pool = Pool {}
  for _ in 0..500 { pool.remark(Set.of([word("graph")]), none, :useful) }
  for _ in 0..1_495 { pool.remark(Set.of([word("yeast")]), none, :unwanted) }
  for _ in 0..5 { pool.remark(Set.of([word("rare")]), none, :unwanted) }
  expect pool.starting_total() == Counts { useful: 50, unwanted: 150 }
  expect pool.start_of("graph") == Counts { useful: 50 }
  expect pool.start_of("rare") == Counts { unwanted: 1 }
}

test "a newcomer gets the 10,000 commonest features" {
  var pool = Pool {}
  pool.remark(Set.of(List.filled_by(10_005, i => word("w{i}"))), none, :useful)
  pool.remark(Set.of([word("w0")]), none, :useful)
  expect pool.starting_counts().size == 10_000 and pool.start_of("w0") == Counts { useful: 2 }
}

test "an undone mark leaves the pool" {
  var pool = Pool {}
  pool.remark(Set.of([word("graph")]), none, :useful)
  pool.remark(Set.of([word("graph")]), :useful, none)
  expect pool.total == Counts {} and pool.starting_counts().is_empty()
}
