// The lab's pooled counts, which are the sum of its members' marks. Newcomers start from a copy.
import server/store
import ./counts { Counts, Verdict, is_moved }
import ./features { Feature }

// A larger pool is scaled down to this many marks, or a newcomer's own would never outweigh it.
const max_starting_marks = 200

// A newcomer's copy is saved in the change that adds them, which other writers wait for.
const max_starting_features = 10_000

data PoolIndexes { sightings: store.Index<Int> }

PoolIndexes is store.Indexes<(Text, Text), Counts> {
  fn add_keys(edit self, _key: (Text, Text), seen: Counts) { @sightings.add(seen.sum()) }
}

// A feature that's in no marked post has no row.
pub type Pool {
  pub readonly total: Counts = Counts {},
  by_feature: store.Table<(Text, Text), Counts, store.InMemory, PoolIndexes> = store.Table(),
}

pub Pool is store.Tables

pub fn Pool.new() -> Pool { Pool {} }

pub fn Pool.counts(self, feature: Feature) -> Counts {
  @by_feature.get((feature.kind.name, feature.text)) else Counts {}
}

fn Pool.set_counts(edit self, feature: Feature, seen: Counts) {
  key = (feature.kind.name, feature.text)
  if seen == Counts {} { @by_feature.remove(key) } else { @by_feature.put(key, seen) }
}

// Follows a change in one member's mark of a post that has these features.
pub fn Pool.remark(edit self, found: Set<Feature>, from: Verdict?, to: Verdict?) {
  claim is_moved(old @total, @total, from, to)
  claim every any_feature: Feature {
    (before, after) = ((old self).counts(any_feature), @counts(any_feature))
    if found.has(any_feature) { is_moved(before, after, from, to) } else { after == before }
  }

  @total = @total.remarked(from, to)
  for feature in found { @set_counts(feature, @counts(feature).remarked(from, to)) }
}

// Says that `share` is `count`, or in a pool of over 200 marks, the nearest whole number to its
// part of 200. A half rounds up.
spec fn is_share(share: Int, count: Int, pooled_marks: Int) -> Bool {
  if pooled_marks <= 200 { return share == count }
  -pooled_marks < 2 * (share * pooled_marks - count * 200) <= pooled_marks
}

pub spec fn Pool.is_copy(self, copied: Counts, pooled: Counts) -> Bool {
  pooled_marks = @total.useful + @total.unwanted
  is_share(copied.useful, pooled.useful, pooled_marks)
    and is_share(copied.unwanted, pooled.unwanted, pooled_marks)
}

// Scales one count from a pool of `pooled_marks`, to the nearest whole number.
fn starting_count(count: Size, pooled_marks: Int) -> Size {
  claim is_share(result, count, pooled_marks)

  if pooled_marks <= max_starting_marks { return count }
  Int((i128(count) * max_starting_marks * 2 + pooled_marks) / (i128(pooled_marks) * 2))
}

fn Pool.scaled(self, seen: Counts) -> Counts {
  claim @is_copy(result, seen)

  Counts {
    useful: starting_count(seen.useful, @total.sum()),
    unwanted: starting_count(seen.unwanted, @total.sum()),
  }
}

pub fn Pool.starting_total(self) -> Counts { @scaled(@total) }

// Returns a newcomer's counts for the features that the lab has seen most.
pub fn Pool.starting_counts(self) -> List<(Feature, Counts)> {
  claim every (feature, copied) in result { copied == @counts(feature) }

  // A feature is left out only for 10,000 others of its own kind that were seen at least as often.
  claim every feature: Feature {
    @counts(feature) == Counts {}
      or (any (listed, _) in result { listed == feature })
      or (result.count(((listed, _)) => listed.kind == feature.kind) == 10_000
        and every (listed, _) in result {
          listed.kind != feature.kind or @counts(listed).sum() >= @counts(feature).sum()
        })
  }

  commonest =
    @by_feature.all_by(it => it.sightings).reversed().limit(max_starting_features).to_list()
  commonest.map((((kind, text), seen)) => (features.from_key(kind, text), @scaled(seen)))
}
