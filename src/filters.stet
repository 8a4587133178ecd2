// Each reader's marks, the counts that those add up to, and the weight that they give the lab's.
part filter_proofs, filter_sums

import error
import server/saved_state { Tx }
import server/store
import ./counts { Counts, Percent, Verdict, Weighted, is_moved }
import ./features { Feature }
import ./pool { Pool }
import ./posts { Posts, Version }
import ./readers { Reader }
import ./scoring { Evidence, Score }

const max_corrections = 10_000
const starting_lab_weight = 100

// What a reader's filter knows of one word or author, or of all posts together. Marks are still
// counted under a correction, so neither has to know about the other to be undone.
pub data Tally {
  from_lab: Counts = Counts {},  // what the reader started from
  marked: Counts = Counts {},
  correction: Counts? = none,
}

// The counts that posts are scored by.
pub fn Tally.counts(self, lab_weight: Percent) -> Weighted {
  // The claims on scores call this, so only this one would notice a mistake in it.
  claim if @correction is some(correction) {
    result.useful.units == 100 * correction.useful
      and result.unwanted.units == 100 * correction.unwanted
  } else {
    result.useful.units == lab_weight * @from_lab.useful + 100 * @marked.useful
      and result.unwanted.units == lab_weight * @from_lab.unwanted + 100 * @marked.unwanted
  }

  @correction?.in_full() else @from_lab.weighted(lab_weight).plus(@marked.in_full())
}

fn Tally.remarked(self, from: Verdict?, to: Verdict?) -> Tally {
  Tally { ..self, marked: @marked.remarked(from, to) }
}

// A mark counts the features of the version of its post that was marked.
data Mark { verdict: Verdict, version: Version }

Mark is store.Row {
  version = 2

  // These were saved before posts could be edited.
  fn upgrade(take old: Verdict) -> Mark { Mark { verdict: old, version: 0 } }
}

data MarkIndexes { post_version: store.Index<(Text, Version)> }

MarkIndexes is store.Indexes<(Text, Text), Mark> {
  fn add_keys(edit self, key: (Text, Text), mark: Mark) { @post_version.add((key.1, mark.version)) }
}

type TallyKey = (Text, Text, Text)  // the reader, the feature's kind and its text

fn tally_key(reader: Reader, feature: Feature) -> TallyKey {
  (reader.id, feature.kind.name, feature.text)
}

data TallyIndexes { corrected_by: store.Index<Text> }

TallyIndexes is store.Indexes<TallyKey, Tally> {
  fn add_keys(edit self, key: TallyKey, tally: Tally) {
    if tally.correction is not none { @corrected_by.add(key.0) }
  }
}

// The key of each row but the pool's begins with the reader's id. A blank tally has no row, so an
// undone mark leaves no trace, and the same goes for a weight of 100. Tallies are stored
// unweighted.
pub type Filters {
  // A mark's key is its reader and its post.
  marks: store.Table<(Text, Text), Mark, store.InMemory, MarkIndexes> = store.Table(),
  tallies: store.Table<TallyKey, Tally, store.InMemory, TallyIndexes> = store.Table(),
  totals: store.Table<Text, Tally> = store.Table(),
  pool: Pool = Pool(),
  lab_weights: store.Table<Text, Percent> = store.Table(),
}

pub Filters is store.Tables

pub fn Filters.new() -> Filters { Filters {} }

pub fn Filters.mark(self, reader: Reader, post_id: Str) -> Verdict? {
  @marks.get((reader.id, post_id))?.verdict
}

pub fn Filters.marked_version(self, reader: Reader, post_id: Str) -> Version? {
  @marks.get((reader.id, post_id))?.version
}

// Whether anyone's mark counts this version of the post.
pub fn Filters.is_marked(self, post_id: Str, version: Version) -> Bool {
  claim result == @has_mark_on(post_id, version)

  @marks.count_by(it => it.post_version, (post_id, version)) > 0
}

pub fn Filters.marks_page(
  self,
  reader: Reader,
  from: Str,
  limit: Int,
) -> store.Page<(Text, Verdict)> {
  @marks.all().under(reader.id).reversed().page(from, limit, ((_, id), mark) => (id, mark.verdict))
}

pub fn Filters.tally(self, reader: Reader, feature: Feature) -> Tally {
  @tallies.get(tally_key(reader, feature)) else Tally {}
}

pub fn Filters.total(self, reader: Reader) -> Tally { @totals.get(reader.id) else Tally {} }

pub fn Filters.lab_weight(self, reader: Reader) -> Percent {
  @lab_weights.get(reader.id) else starting_lab_weight
}

// Returns the `n` features with the fewest points and the `n` with the most, in rising order.
pub fn Filters.extremes(self, reader: Reader, n: Size) -> List<(Feature, Tally)> {
  weight = @lab_weight(reader)
  totals = @total(reader).counts(weight)
  var kept = List<(Feature, Tally)>()
  for row in @tallies.all().under(reader.id) {
    (_, kind, text) = row.key()
    kept.push((features.from_key(kind, text), row.value()))

    // A reader's whole vocabulary may not fit in one request's memory.
    if kept.size > 10 * n { keep_extremes(edit kept, n, weight, totals) }
  }

  keep_extremes(edit kept, n, weight, totals)
  kept
}

fn keep_extremes(edit kept: List<(Feature, Tally)>, n: Size, weight: Percent, totals: Weighted) {
  kept.sort_by_int(((_, tally)) => scoring.word_points(tally.counts(weight), totals))
  if kept.size > 2 * n { kept.remove_range(n, kept.size - n) }
}

// Lists the features of `start`'s kind that begin with its text, in alphabetical order.
pub fn Filters.tallies_page(
  self,
  reader: Reader,
  start: Feature,
  from: Str,
  limit: Int,
) -> store.Page<(Feature, Tally)> {
  @tallies.all()
    .with_prefix(tally_key(reader, start))
    .page(from, limit, ((_, kind, text), tally) => (features.from_key(kind, text), tally))
}

pub fn Filters.corrected_tallies(self, reader: Reader) -> List<(Feature, Tally)> {
  rows = @tallies.all_with_key(it => it.corrected_by, reader.id).to_list()
  rows.map((((_, kind, text), tally)) => (features.from_key(kind, text), tally))
}

// To leave a mark out of the counts, pass it as `undone`, with the features that it `counted`.
fn Filters.evidence(
  self,
  reader: Reader,
  found: Set<Feature>,
  undone: Verdict? = none,
  counted: Set<Feature> = Set(),
) -> List<Evidence> {
  weight = @lab_weight(reader)
  totals = @total(reader).remarked(undone, none).counts(weight)
  found.map(feature => {
    from = if counted.has(feature) { undone } else { none }
    seen = @tally(reader, feature).remarked(from, none).counts(weight)
    Evidence {
      kind: feature.kind,
      text: feature.text,
      counts: seen,
      points: scoring.word_points(seen, totals),
    }
  })
}

pub fn Filters.score(self, reader: Reader, found: Set<Feature>) -> Score {
  spec weight = @lab_weight(reader)

  // Each word that's shown is one of the post's, and has this reader's counts.
  claim every item in result.decided_by {
    feature = Feature { kind: item.kind, text: item.text }
    found.has(feature)
      and item.counts == @tally(reader, feature).counts(weight)
      and item.points == scoring.word_points(item.counts, @total(reader).counts(weight))
  }

  // None is counted twice, and nothing else moves the score from the reader's base.
  claim every feature: Feature { scoring.times_listed(result.decided_by, feature) <= 1 }
  claim result.base_points == scoring.base_points(@total(reader).counts(weight))
  claim result.points == result.base_points + result.decided_by.sum(item => item.points)

  // A word that says something is left out only for 15 others that say at least as much.
  claim every feature in found {
    points =
      scoring.word_points(@tally(reader, feature).counts(weight), @total(reader).counts(weight))
    points == 0
      or (any item in result.decided_by {
        item.kind == feature.kind and item.text == feature.text and item.points == points
      })
      or (result.decided_by.size == 15
        and every item in result.decided_by { points.abs() <= item.points.abs() })
  }

  evidence = @evidence(reader, found)
  prove every item in evidence {
    feature = Feature { kind: item.kind, text: item.text }
    found.has(feature) and item.counts == @tally(reader, feature).counts(weight)
  }

  prove every feature in found {
    seen = @tally(reader, feature).counts(weight)
    points = scoring.word_points(seen, @total(reader).counts(weight))
    any item in evidence {
      item.kind == feature.kind and item.text == feature.text and item.points == points
    }
  }

  prove every j in 0..evidence.size {
    every i in 0..j {
      evidence[i].kind != evidence[j].kind or evidence[i].text != evidence[j].text
    }
  }

  prove every feature: Feature { scoring.times_listed(evidence, feature) <= 1 }
  scoring.score(scoring.base_points(@total(reader).counts(@lab_weight(reader))), evidence)
}

// Scores a post as if the reader had undone their mark on it. Undoing it in a copy would be far
// slower. What the mark `counted` differs from `found` if the post has been edited since.
pub fn Filters.score_unmarked(
  self,
  reader: Reader,
  post_id: Str,
  found: Set<Feature>,
  counted: Set<Feature>,
) -> Score {
  undone = @mark(reader, post_id)
  totals = @total(reader).remarked(undone, none).counts(@lab_weight(reader))
  scoring.score(scoring.base_points(totals), @evidence(reader, found, undone, counted))
}

fn Filters.set_tally(edit self, reader: Reader, feature: Feature, tally: Tally) {
  key = tally_key(reader, feature)
  if tally == Tally {} { @tallies.remove(key) } else { @tallies.put(key, tally) }
}

fn Filters.set_total(edit self, reader: Reader, total: Tally) {
  if total == Tally {} { @totals.remove(reader.id) } else { @totals.put(reader.id, total) }
}

// Gives a newcomer their copy of the lab's pooled counts.
pub fn Filters.start(edit self, reader: Reader) {
  // It changes what this reader starts from, and nothing else.
  claim identical(self, Filters { ..old self, tallies: @tallies, totals: @totals })
  claim every anyone: Reader {
    is_started((old self).total(anyone), @total(anyone), anyone.id == reader.id)
  }

  claim every anyone: Reader, any_feature: Feature {
    (before, after) = ((old self).tally(anyone, any_feature), @tally(anyone, any_feature))
    is_started(before, after, anyone.id == reader.id)
  }

  // They get exactly the pool's total, and its counts for each word and author that it lists.
  claim @total(reader).from_lab == @pool.total
  claim every (feature, _) in @pool.starting_counts(:word) + @pool.starting_counts(:author) {
    @tally(reader, feature).from_lab == @pool.counts(feature)
  }

  claim every feature: Feature {
    @tally(reader, feature) == (old self).tally(reader, feature)
      or @tally(reader, feature).from_lab == @pool.counts(feature)
  }

  claim every posts: Posts {
    if (old self).adds_up(posts) { @adds_up(posts) }
  }

  @set_total(reader, Tally { ..@total(reader), from_lab: @pool.total })
  for (feature, from_lab) in @pool.starting_counts(:word) + @pool.starting_counts(:author) {
    @set_tally(reader, feature, Tally { ..@tally(reader, feature), from_lab })
  }
}

// Gives this version of the post a mark, in place of any that it had. To undo a mark, pass none.
pub fn Filters.set_mark(
  edit self,
  reader: Reader,
  post_id: Str,
  version: Version,
  found: Set<Feature>,
  to: Verdict?,
) {
  spec was = (old self).mark(reader, post_id)

  // Only this one mark changes, and no weight does.
  claim identical(@lab_weights, old @lab_weights)
  claim every anyone: Reader, id: Text {
    @mark(anyone, id)
      == if anyone.id == reader.id and id == post_id { to } else { (old self).mark(anyone, id) }
  }

  claim @marked_version(reader, post_id)
    == if to is none {
      none
    } else if to == was {
      (old self).marked_version(reader, post_id)
    } else {
      version
    }

  // The reader's total, and their counts for the post's features, move by one. No others move.
  claim every anyone: Reader {
    (before, after) = ((old self).total(anyone), @total(anyone))
    if anyone.id == reader.id { is_remarked(before, after, was, to) } else { after == before }
  }

  claim every anyone: Reader, any_feature: Feature {
    (before, after) = ((old self).tally(anyone, any_feature), @tally(anyone, any_feature))
    if anyone.id == reader.id and found.has(any_feature) {
      is_remarked(before, after, was, to)
    } else {
      after == before
    }
  }

  // The pool moves with them.
  claim is_moved(old @pool.total, @pool.total, was, to)
  claim every any_feature: Feature {
    (before, after) = ((old @pool).counts(any_feature), @pool.counts(any_feature))
    if found.has(any_feature) { is_moved(before, after, was, to) } else { after == before }
  }

  // Counts stay the sum of the marks, as long as `found` is this version's features, and any mark
  // that's replaced was of this version too.
  claim every posts: Posts {
    if (old self).adds_up(posts)
        and posts.has_just(post_id, version, found)
        and ((old self).marked_version(reader, post_id) else version) == version {
      @adds_up(posts)
    }
  }

  from = @mark(reader, post_id)
  if from == to { return }

  key = (reader.id, post_id)
  if to is some(verdict) { @marks.put(key, Mark { verdict, version }) } else { @marks.remove(key) }
  @pool.remark(found, from, to)
  @set_total(reader, @total(reader).remarked(from, to))
  for feature in found {
    invariant every anyone: Reader, any_feature: Feature {
      (before, after) = ((old self).tally(anyone, any_feature), @tally(anyone, any_feature))
      is_done = anyone.id == reader.id and found.has(any_feature) and not _rest.has(any_feature)
      if is_done { is_remarked(before, after, from, to) } else { after == before }
    }

    @set_tally(reader, feature, @tally(reader, feature).remarked(from, to))
  }
}

// Scores the feature by these counts in place of its own. To withdraw a correction, pass none.
pub fn Filters.correct(edit self, reader: Reader, feature: Feature, correction: Counts?) {
  // It sets this one correction, and changes nothing else.
  claim identical(self, Filters { ..old self, tallies: @tallies })
  claim every anyone: Reader, any_feature: Feature {
    (before, after) = ((old self).tally(anyone, any_feature), @tally(anyone, any_feature))
    is_this_one = succeeds and anyone.id == reader.id and any_feature == feature
    after == if is_this_one { Tally { ..before, correction } } else { before }
  }

  // Only a new correction can be refused, and only to a reader who has 10,000.
  claim if fails {
    correction is not none
      and @tally(reader, feature).correction is none
      and @tallies.count_by(it => it.corrected_by, reader.id) >= 10_000
  }

  claim every posts: Posts {
    if (old self).adds_up(posts) { @adds_up(posts) }
  }

  tally = @tally(reader, feature)
  is_new = correction is not none and tally.correction is none
  if is_new and @tallies.count_by(it => it.corrected_by, reader.id) >= max_corrections {
    fail error.conflict("you have too many corrections", code: "too_many_corrections")
  }

  @set_tally(reader, feature, Tally { ..tally, correction })
}

pub fn Filters.set_lab_weight(edit self, reader: Reader, weight: Percent) {
  // It sets this reader's weight, and changes nothing else.
  claim @differs_only_in_weights(old self)
  claim every anyone: Reader {
    @lab_weight(anyone)
      == if anyone.id == reader.id { weight } else { (old self).lab_weight(anyone) }
  }

  claim every posts: Posts {
    if (old self).adds_up(posts) { @adds_up(posts) }
  }

  if weight == starting_lab_weight {
    @lab_weights.remove(reader.id)
  } else {
    @lab_weights.put(reader.id, weight)
  }
}

// Deletes up to `limit` of a removed member's tallies, and returns whether there were any.
pub fn Filters.forget(edit self, reader: Reader, limit: Int) -> Bool {
  require @marks.count_under(reader.id) == 0

  // Nobody else's filter changes.
  claim identical(@marks, old @marks) and identical(@pool, old @pool)
  claim every anyone: Reader, any_feature: Feature {
    if anyone.id != reader.id {
      @total(anyone) == (old self).total(anyone)
        and @tally(anyone, any_feature) == (old self).tally(anyone, any_feature)
        and @lab_weight(anyone) == (old self).lab_weight(anyone)
    }
  }

  claim not @lab_weights.has(reader.id)

  claim every posts: Posts {
    if (old self).adds_up(posts) { @adds_up(posts) }
  }

  @totals.remove(reader.id)
  @lab_weights.remove(reader.id)
  not @tallies.remove_range(:under(reader.id), limit).is_empty()
}

pub fn Filters.guard_rules(self, before: Filters, edit tx: Tx) {
  Filters { marks, tallies, totals, pool, lab_weights } = self
  only_own = marks.all_changes(before.marks, ((owner, _), _, _) => owner == tx.user_id)
    and tallies.all_changes(before.tallies, ((owner, _, _), _, _) => owner == tx.user_id)
    and totals.all_changes(before.totals, (owner, _, _) => owner == tx.user_id)
    and lab_weights.all_changes(before.lab_weights, (owner, _, _) => owner == tx.user_id)

  kept_only_own = tx.keeps_rule("only a filter's reader changes it", only_own)
  proved require kept_only_own

  useful_change =
    marks.total_change(before.marks, mark => if mark.verdict is :useful { 1 } else { 0 })
  adds_up = pool.total.useful - before.pool.total.useful == useful_change
    and pool.total.sum() - before.pool.total.sum() == marks.size() - before.marks.size()

  kept_adds_up = tx.keeps_rule("the pool's total counts each mark once", adds_up)
  proved require kept_adds_up
}
