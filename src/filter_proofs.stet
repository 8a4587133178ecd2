// The terms that the claims on a Filters use, and then the rules that take several calls to state.
// Each of those is a function that's proved to return true. Nothing here runs.
part of filters

spec fn is_started(before: Tally, after: Tally, is_newcomer: Bool) -> Bool {
  after == if is_newcomer { Tally { ..before, from_lab: after.from_lab } } else { before }
}

spec fn is_remarked(before: Tally, after: Tally, from: Verdict?, to: Verdict?) -> Bool {
  is_moved(before.marked, after.marked, from, to)
    and after.from_lab == before.from_lab
    and after.correction == before.correction
}

// The reader's filter is the earlier one, less their mark on a post and what that had counted.
pub spec fn Filters.has_undone(
  self,
  earlier: Filters,
  reader: Reader,
  post_id: Str,
  counted: Set<Feature>,
) -> Bool {
  was = earlier.mark(reader, post_id)
  @lab_weight(reader) == earlier.lab_weight(reader)
    and is_remarked(earlier.total(reader), @total(reader), was, none)
    and every feature: Feature {
      from = if counted.has(feature) { was } else { none }
      is_remarked(earlier.tally(reader, feature), @tally(reader, feature), from, none)
    }
}

pub spec fn Filters.differs_only_in_weights(self, other: Filters) -> Bool {
  identical(self, Filters { ..other, lab_weights: @lab_weights })
}

// `score_unmarked` gives just the score that the post has once its mark is undone.
pub fn unmarked_is_undone(
  before: Filters,
  after: Filters,
  reader: Reader,
  post_id: Str,
  found: Set<Feature>,
  counted: Set<Feature>,
) -> Bool {
  proved require after.has_undone(before, reader, post_id, counted)
  claim result

  foreseen = before.score_unmarked(reader, post_id, found, counted)
  spec was = before.mark(reader, post_id)
  prove after.total(reader) == before.total(reader).remarked(was, none)
  prove every feature in found {
    after.tally(reader, feature)
      == before.tally(reader, feature).remarked(if counted.has(feature) { was } else { none }, none)
  }

  spec unmarked = before.evidence(reader, found, was, counted)
  spec undone = after.evidence(reader, found)
  prove every i in 0..undone.size { unmarked[i] == undone[i] }
  foreseen == after.score(reader, found)
}

// Two posts with the same words and authors get the same score and the same explanation. Sets are
// equal whatever order their items are in.
pub fn same_features_score_the_same(
  filters: Filters,
  reader: Reader,
  a: Set<Feature>,
  b: Set<Feature>,
) -> Bool {
  require a == b
  claim result

  (first, second) = (filters.score(reader, a), filters.score(reader, b))
  spec from_a = filters.evidence(reader, a)
  spec from_b = filters.evidence(reader, b)
  prove a.size == b.size and every feature in b { a.has(feature) }
  prove every item: Evidence { from_a.count_of(item) <= 1 and from_b.count_of(item) <= 1 }
  prove every item in from_a { from_b.has(item) }
  prove every item in from_b { from_a.has(item) }
  prove is_permutation(from_a, from_b)
  proof scoring.order_is_ignored(first.base_points, from_a, from_b)
  first == second
}

// If a mark is made, changed and then undone, every count is as if it had never been made, even
// though anyone's mark of another post came between.
pub fn undoing_leaves_no_trace(
  start: Filters,
  reader: Reader,
  post_id: Str,
  version: Version,
  found: Set<Feature>,
  first: Verdict,
  second: Verdict,
  other_reader: Reader,
  other_id: Str,
  other_version: Version,
  other_found: Set<Feature>,
  other_mark: Verdict?,
) -> ProofOnly<Bool> {
  require start.mark(reader, post_id) is none
  require other_reader.id != reader.id or other_id != post_id
  claim result

  var undone = copy start, never_marked = copy start

  // allow(lost-edit): the copies are only compared
  undone.set_mark(reader, post_id, version, found, first)
  undone.set_mark(other_reader, other_id, other_version, other_found, other_mark)
  undone.set_mark(reader, post_id, version, found, second)
  undone.set_mark(reader, post_id, version, found, none)

  // allow(lost-edit): as above
  never_marked.set_mark(other_reader, other_id, other_version, other_found, other_mark)
  proof_only(
    undone.total(reader) == never_marked.total(reader) and every feature: Feature {
      undone.tally(reader, feature) == never_marked.tally(reader, feature)
    },
  )
}

// What a reader may do between the two changes of weight in `weighting_loses_nothing`.
pub type StepBetween = mark(Text, Version, Set<Feature>, Verdict?) | correction(Feature, Counts?)

fn take_step(edit filters: Filters, reader: Reader, step: StepBetween) {
  match step {
    :mark(id, version, found, verdict) => filters.set_mark(reader, id, version, found, verdict)
    :correction(feature, counts) => filters.correct(reader, feature, counts) catch _ {}
  }
}

// If a weight is changed and then changed back, the filter is as if it had never been touched, even
// though a mark, an undoing or a correction came between.
pub fn weighting_loses_nothing(
  start: Filters,
  reader: Reader,
  weight: Percent,
  step: StepBetween,
) -> ProofOnly<Bool> {
  claim result

  var weighted = copy start, untouched = copy start

  // allow(lost-edit): the copies are only compared
  weighted.set_lab_weight(reader, weight)
  take_step(edit weighted, reader, step)
  weighted.set_lab_weight(reader, start.lab_weight(reader))

  // allow(lost-edit): as above
  take_step(edit untouched, reader, step)
  proof_only(
    weighted.lab_weight(reader) == untouched.lab_weight(reader)
      and weighted.total(reader) == untouched.total(reader)
      and (every id: Text { weighted.mark(reader, id) == untouched.mark(reader, id) })
      and every feature: Feature {
        weighted.tally(reader, feature) == untouched.tally(reader, feature)
      }
  )
}
