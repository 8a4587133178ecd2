import ./samples { word }

fn Pool.start_of(self, text: Str) -> Counts? {
  Map.of_pairs(@starting_counts(:word)).get(word(text))
}

// An earlier release scaled a pool of over 200 marks down.
test "a pool of any size is copied as it is" {
  var pool = Pool {}
  marks = each(199, 2_000)
  for _ in 0..marks { pool.remark(Set.of([word("graph")]), none, :useful) }
  pool.remark(Set.of([word("yeast")]), none, :unwanted)
  expect pool.total == Counts { useful: marks, unwanted: 1 }
  expect pool.start_of("graph") == Counts { useful: marks }
  expect pool.start_of("yeast") == Counts { unwanted: 1 }
}

test "a newcomer gets the 10,000 commonest words, and apart from those, authors" {
  var pool = Pool {}
  for kind in Kind.all {
    pool.remark(Set.of(List.filled_by(10_005, i => Feature { kind, text: "w{i}" })), none, :useful)
    pool.remark(Set.of([Feature { kind, text: "w0" }]), none, :unwanted)
  }

  for kind in Kind.all {
    copied = Map.of_pairs(pool.starting_counts(kind))
    expect copied.size == 10_000 and copied.all((feature, _) => feature.kind == kind)
    expect copied.get(Feature { kind, text: "w0" }) == Counts { useful: 1, unwanted: 1 }
  }
}

test "an undone mark leaves the pool" {
  var pool = Pool {}
  pool.remark(Set.of([word("graph")]), none, :useful)
  pool.remark(Set.of([word("graph")]), :useful, none)
  expect pool.total == Counts {} and pool.starting_counts(:word).is_empty()
}
