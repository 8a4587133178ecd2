// What it means for counts to be the sum of the marks that stand. Each method that edits a Filters
// claims to keep that true, and `State.rules` has it proved for every route. Nothing here runs.
part of filters

// Counts the marks with this verdict, by one reader or by all, on posts with a feature or on any.
spec fn Filters.recount(
  self,
  posts: Posts,
  reader: Reader?,
  feature: Feature?,
  verdict: Verdict,
) -> Int {
  @marks.entries().count(
    ((key, mark)) => mark.verdict == verdict and is_counted(posts, reader, feature, key, mark)
  )
}

spec fn is_counted(
  posts: Posts,
  reader: Reader?,
  feature: Feature?,
  key: (Text, Text),
  mark: Mark,
) -> Bool {
  (if reader is some(owner) { owner.id == key.0 } else { true })
    and (if feature is some(wanted) {
      posts.has_feature(key.1, mark.version, wanted)
    } else {
      true
    })
}

// What's stored for one reader or for the pool, and for one feature or in total.
spec fn Filters.stored(self, reader: Reader?, feature: Feature?) -> Counts {
  match (reader, feature) {
    (some(owner), some(wanted)) => @tally(owner, wanted).marked
    (some(owner), none) => @total(owner).marked
    (none, some(wanted)) => @pool.counts(wanted)
    (none, none) => @pool.total
  }
}

// Each mark is on a version of a post, and each stored count is what a recount would give.
pub spec fn Filters.adds_up(self, posts: Posts) -> Bool {
  (every key: (Text, Text) {
    if @marks.row(key) is some(mark) { posts.has_version(key.1, mark.version) }
  })
    and every reader: Reader?, feature: Feature? {
      @stored(reader, feature).useful == @recount(posts, reader, feature, :useful)
        and @stored(reader, feature).unwanted == @recount(posts, reader, feature, :unwanted)
    }
}

pub spec fn Filters.has_mark_on(self, post_id: Str, version: Version) -> Bool {
  any reader_id: Text { @marks.row((reader_id, post_id))?.version == version }
}

// Posts can be added or edited, and versions deleted, so long as the marked ones are kept.
pub proof fn only_marked_versions_matter(filters: Filters, before: Posts, after: Posts) {
  claim if filters.adds_up(before)
      and (every id: Text, version: Version {
        if filters.has_mark_on(id, version) { after.keeps(before, id, version) }
      }) {
    filters.adds_up(after)
  }
}
