// What it means for counts to be the sum of the marks that stand. Each method that edits a Filters
// claims to keep that true, and `State.rules` has it proved for every route. Nothing here runs.
part of filters

// Counts the marks with this verdict, by one reader or by all, on posts with a feature or on any.
spec fn Filters.recount(
  self,
  posts: Posts,
  reader: Reader?,
  feature: Feature?,
  verdict: Verdict,
) -> Int {
  @marks.entries().count(
    ((key, mark)) => mark.verdict == verdict and is_counted(posts, reader, feature, key, mark)
  )
}

spec fn is_counted(
  posts: Posts,
  reader: Reader?,
  feature: Feature?,
  key: (Text, Text),
  mark: Mark,
) -> Bool {
  (if reader is some(owner) { owner.id == key.0 } else { true })
    and (if feature is some(wanted) {
      posts.has_feature(key.1, mark.version, wanted)
    } else {
      true
    })
}

// What's stored for one reader or for the pool, and for one feature or in total.
spec fn Filters.stored(self, reader: Reader?, feature: Feature?) -> Counts {
  match (reader, feature) {
    (some(owner), some(wanted)) => @tally(owner, wanted).marked
    (some(owner), none) => @total(owner).marked
    (none, some(wanted)) => @pool.counts(wanted)
    (none, none) => @pool.total
  }
}

// Each mark is on a version of a post, and each stored count is what a recount would give.
pub spec fn Filters.adds_up(self, posts: Posts) -> Bool {
  (every key: (Text, Text) {
    if @marks.row(key) is some(mark) { posts.has_version(key.1, mark.version) }
  })
    and every reader: Reader?, feature: Feature? {
      @stored(reader, feature).useful == @recount(posts, reader, feature, :useful)
        and @stored(reader, feature).unwanted == @recount(posts, reader, feature, :unwanted)
    }
}

pub proof fn new_posts_add_nothing(filters: Filters, before: Posts, after: Posts) {
  claim if filters.adds_up(before) and after.keeps(before) { filters.adds_up(after) }
}
