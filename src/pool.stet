// The lab's pooled counts, which are the sum of its members' marks. Newcomers start from a copy.
import server/store
import ./counts { Counts, Verdict, is_moved }
import ./features { Feature, Kind }

// A newcomer's copy is saved in the change that adds them, which other writers wait for. Words and
// authors each have this many places, since an author is seen far less often than a word.
const max_starting_per_kind = 10_000

data PoolIndexes { sightings: store.Index<(Text, Int)> }  // by kind, and then by how often

PoolIndexes is store.Indexes<(Text, Text), Counts> {
  fn add_keys(edit self, key: (Text, Text), seen: Counts) { @sightings.add((key.0, seen.sum())) }
}

// A feature that's in no marked post has no row.
pub type Pool {
  pub readonly total: Counts = Counts {},
  by_feature: store.Table<(Text, Text), Counts, store.InMemory, PoolIndexes> = store.Table(),
}

pub Pool is store.Tables

pub fn Pool.new() -> Pool { Pool {} }

pub fn Pool.counts(self, feature: Feature) -> Counts {
  @by_feature.get((feature.kind.name, feature.text)) else Counts {}
}

fn Pool.set_counts(edit self, feature: Feature, seen: Counts) {
  key = (feature.kind.name, feature.text)
  if seen == Counts {} { @by_feature.remove(key) } else { @by_feature.put(key, seen) }
}

// Follows a change in one member's mark of a post that has these features.
pub fn Pool.remark(edit self, found: Set<Feature>, from: Verdict?, to: Verdict?) {
  claim is_moved(old @total, @total, from, to)
  claim every any_feature: Feature {
    (before, after) = ((old self).counts(any_feature), @counts(any_feature))
    if found.has(any_feature) { is_moved(before, after, from, to) } else { after == before }
  }

  @total = @total.remarked(from, to)
  for feature in found { @set_counts(feature, @counts(feature).remarked(from, to)) }
}

// Returns a newcomer's counts for the words, or the authors, that the lab has seen most.
pub fn Pool.starting_counts(self, kind: Kind) -> List<(Feature, Counts)> {
  claim every (feature, copied) in result { feature.kind == kind and copied == @counts(feature) }

  // A feature is left out only for 10,000 others of its own kind that were seen at least as often.
  claim every feature: Feature {
    feature.kind != kind
      or @counts(feature) == Counts {}
      or (any (listed, _) in result { listed == feature })
      or (result.size == 10_000
        and every (listed, _) in result { @counts(listed).sum() >= @counts(feature).sum() })
  }

  of_kind = @by_feature.all_by(it => it.sightings).under(kind.name)
  commonest = of_kind.reversed().limit(max_starting_per_kind).to_list()
  commonest.map((((_, text), seen)) => (Feature { kind, text }, seen))
}
