import ./samples { reader, tx_for, word }

fn words(text: Str) -> Set<Feature> { Set.of(text.words().map(each_word => word(each_word))) }

test "a changed mark moves its post's words to the other count" {
  var filters = Filters {}
  filters.set_mark(reader("ann"), "1", 0, words("graph cuts"), :useful)
  filters.set_mark(reader("ann"), "2", 0, words("graph paper"), :useful)
  filters.set_mark(reader("ann"), "2", 0, words("graph paper"), :unwanted)
  expect filters.tally(reader("ann"), word("graph")).marked == Counts { useful: 1, unwanted: 1 }
  expect filters.tally(reader("ann"), word("paper")).marked == Counts { unwanted: 1 }
  expect filters.total(reader("ann")).marked == Counts { useful: 1, unwanted: 1 }
  expect filters.tally(reader("bo"), word("graph")) == Tally {}
}

test "undoing every mark leaves no rows" {
  var filters = Filters {}
  filters.set_mark(reader("ann"), "1", 0, words("graph cuts"), :useful)
  filters.set_mark(reader("ann"), "2", 0, words("graph paper"), :unwanted)
  filters.set_mark(reader("ann"), "1", 0, words("graph cuts"), none)
  filters.set_mark(reader("ann"), "2", 0, words("graph paper"), none)
  expect filters.marks.size() + filters.tallies.size() + filters.totals.size() == 0
}

test "a reader has at most 10,000 corrections, and can still change those" {
  var filters = Filters {}
  ann = reader("ann")
  for i in 0..10_000 { filters.correct(ann, word("w{i}"), Counts {}) }
  expect filters.correct(ann, word("more"), Counts {}) fails error.Error { status: 409, .. }
  filters.correct(reader("bo"), word("more"), Counts {})
  filters.correct(ann, word("w0"), Counts { useful: 1 })
  filters.correct(ann, word("w0"), none)
  filters.correct(ann, word("more"), Counts {})
}

test "the strongest words either way are found among many" {
  var filters = Filters {}
  for i in 0..100 {
    useful = (i * 37) % 100
    filters.correct(reader("ann"), word("w{i}"), Counts { useful, unwanted: 99 - useful })
  }

  extremes = filters.extremes(reader("ann"), 2)
  expect extremes.map(((_, tally)) => tally.counts(100).useful) == [0, 1, 98, 99]
}

// Returns the rule that `name` would break by making this edit to empty filters.
fn rule_broken(name: Str, make_edit: fn(edit Filters)) -> Text? {
  var after = Filters {}, tx = tx_for(name)
  make_edit(edit after)
  tx.skip_proof()  // This may break a rule on purpose.
  after.guard_rules(Filters {}, edit tx)
  tx.broken_rule.map(failure => "{failure.text()}")
}

test "only a filter's reader changes it" {
  (ann, one) = (reader("ann"), Tally { marked: Counts { useful: 1 } })
  rule = "only a filter's reader changes it"
  expect rule_broken("ann", filters => filters.set_mark(ann, "1", 0, words("graph"), :useful))
    is none
  expect rule_broken("bo", filters => filters.marks.put(("ann", "1"), Mark {
    verdict: :useful,
    version: 0,
  })) == rule

  expect rule_broken("bo", filters => filters.set_tally(ann, word("graph"), one)) == rule
  expect rule_broken("bo", filters => filters.set_total(ann, one)) == rule
  expect rule_broken("bo", filters => filters.set_lab_weight(ann, 25)) == rule
}

test "the pool's total counts each mark once" {
  rule = "the pool's total counts each mark once"
  expect rule_broken("ann", filters => filters.marks.put(("ann", "1"), Mark {
    verdict: :unwanted,
    version: 0,
  })) == rule

  expect rule_broken("ann", filters => filters.pool.remark(words("graph"), none, :useful)) == rule
  expect rule == rule_broken("ann", filters => {
    filters.marks.put(("ann", "1"), Mark { verdict: :unwanted, version: 0 })
    filters.pool.remark(words("graph"), none, :useful)
  })
}
