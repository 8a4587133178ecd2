// The papers that members recommend to the lab.
import error
import json { Json }
import time { Date }
import unicode
import server/saved_state { Tx }
import server/store
import ./features { Feature }

const max_daily_posts_per_member = 500
const max_daily_posts = 2_000

pub type Title = Text
  where it.size <= 1_000 and not unicode.trim(it).is_empty(),
    "must be 1 to 1,000 bytes, and not blank"

pub type Abstract = Text
  where it.size <= 10_000 and not unicode.trim(it).is_empty(),
    "must be 1 to 10,000 bytes, and not blank"

pub type Author = Text
  where it.size <= 200 and not unicode.trim(it).is_empty(), "must be 1 to 200 bytes, and not blank"

pub type Authors = List<Author> where it.size <= 200

pub type Link = Text
  where it.size <= 2_000 and (it.starts_with("https://") or it.starts_with("http://")),
    "must be an http or https address of up to 2,000 bytes"

// What a poster writes. It's the body of an edit too, so they can set any field that's added here.
pub data Paper { title: Title, abstract: Abstract, authors: Authors, link: Link? = none }
pub Paper is Json

// How many times a post had been edited.
pub type Version = Size

// A post keeps its poster's name, since it stays after they've left the lab. It keeps its
// features so that undoing a mark takes back just what was added, even if a later release splits
// words differently.
pub data Post {
  paper: Paper,
  features: Set<Feature>,
  poster_id: Text,
  poster_name: Text,
  day: Date,
  version: Version = 0,
}

pub fn Post.new(paper: Paper, poster_id: Str, poster_name: Str, day: Date) -> Post {
  found = features.of_paper(paper.title, paper.abstract, paper.authors.map(author => Text(author)))
  Post { paper, features: found, poster_id, poster_name, day }
}

pub data PostIndexes { day: store.Index<Date>, poster_day: store.Index<(Text, Date)> }

pub PostIndexes is store.Indexes<Text, Post> {
  fn add_keys(edit self, _id: Text, post: Post) {
    @day.add(post.day)
    @poster_day.add((post.poster_id, post.day))
  }
}

// A version that an edit has replaced. It stays for as long as a mark counts it. `review_at` is
// when it's due to be swept, or none once a sweep has found it marked. That field and its index
// keep the names that are recorded in saved/.
pub data Replaced { features: Set<Feature>, review_at: Moment? }

pub data ReplacedIndexes { reviews: store.Due }

pub ReplacedIndexes is store.Indexes<(Text, Version), Replaced> {
  fn add_keys(edit self, _key: (Text, Version), row: Replaced) { @reviews.add(row.review_at) }
}

pub type Posts {
  by_id: store.Table<Text, Post, store.InMemory, PostIndexes> = store.Table(),
  replaced: store.Table<(Text, Version), Replaced, store.InMemory, ReplacedIndexes> = store.Table(),
}

pub Posts is store.Tables

pub fn Posts.new() -> Posts { Posts {} }

pub fn Posts.get(self, id: Str) -> Post? { @by_id.get(id) }

pub spec fn Posts.has(self, id: Str) -> Bool { @by_id.row(id) is not none }

spec fn Posts.stored_features(self, id: Str, version: Version) -> Set<Feature>? {
  post = @by_id.row(id) else return none
  if version == post.version { return post.features }
  if version < post.version { @replaced.row((id, version))?.features } else { none }
}

pub spec fn Posts.has_version(self, id: Str, version: Version) -> Bool {
  @stored_features(id, version) is not none
}

pub spec fn Posts.has_feature(self, id: Str, version: Version, feature: Feature) -> Bool {
  @stored_features(id, version) is some(found) and found.has(feature)
}

pub spec fn Posts.has_just(self, id: Str, version: Version, found: Set<Feature>) -> Bool {
  @has_version(id, version)
    and every feature: Feature { @has_feature(id, version, feature) == found.has(feature) }
}

// If the earlier posts had this version, it still has the same features.
pub spec fn Posts.keeps(self, earlier: Posts, id: Str, version: Version) -> Bool {
  not earlier.has_version(id, version)
    or identical(@stored_features(id, version), earlier.stored_features(id, version))
}

pub spec fn Posts.is_from(self, id: Str, day: Date) -> Bool { @by_id.row(id)?.day == day }

// Returns a post whose id was stored, or came from an index.
pub fn Posts.existing(self, id: Str) -> Post {
  @by_id.get(id) else panic("a post is never removed")
}

// Returns the features of a post's current version, or of an earlier one that a mark counts.
pub fn Posts.features_of(self, id: Str, version: Version) -> Set<Feature> {
  post = @existing(id)
  if version == post.version { return post.features }
  @replaced.get((id, version))?.features else panic("a marked version is kept")
}

pub fn Posts.ids_on(self, day: Date) -> List<Text> {
  claim every id: Text { result.has(id) == @is_from(id, day) }

  @by_id.all_with_key(it => it.day, day).keys()
}

pub fn Posts.add(edit self, id: Str, take post: Post) {
  if @by_id.count_by(it => it.poster_day, (post.poster_id, post.day))
      >= max_daily_posts_per_member {
    fail error.conflict("you've posted too much today", code: "too_many_posts")
  }

  if @by_id.count_by(it => it.day, post.day) >= max_daily_posts {
    fail error.conflict("the lab has posted too much today", code: "too_many_posts")
  }

  @by_id.insert(id, post)
}

// Makes a new version of the post. An edit never looks at marks, so that nothing about it can tell
// the poster that there is one. It always keeps the version that it replaces, and leaves it to
// `State.sweep_replaced` to delete an unmarked one.
pub fn Posts.revise(edit self, editor_id: Str, id: Str, paper: Paper, now: Moment) {
  // The poster can always edit it, and nobody else can. A refusal changes nothing.
  claim succeeds == ((old self).get(id)?.poster_id == editor_id)
  claim if fails { identical(self, old self) }

  // It has the new paper, with the words and authors that any new post of that paper would have.
  claim if succeeds {
    @get(id) is some(edited)
      and edited.paper == paper
      and every poster: Text, name: Text, day: Date {
        identical(edited.features, Post(paper, poster, name, day).features)
      }
  }

  // No other post changes, and no version's features do.
  claim @by_id.differs_only_at(old @by_id, id)
  claim every any_id: Text, version: Version { @keeps(old self, any_id, version) }

  post = error.found(@by_id.get(id))
  if post.poster_id != editor_id { fail error.forbidden() }

  @replaced.put((id, post.version), Replaced { features: post.features, review_at: now })
  as_new = Post(paper, post.poster_id, post.poster_name, post.day)
  @by_id.put(id, Post { ..as_new, version: post.version + 1 })
}

// When each replaced version is due to be swept.
pub fn Posts.sweep_times(self) -> store.Times<(Text, Version)> { @replaced.times(it => it.reviews) }

pub fn Posts.cancel_sweep(edit self, id: Str, version: Version) {
  _ = @replaced.update((id, version), row => { row.review_at = none })
}

pub fn Posts.drop_replaced(edit self, id: Str, version: Version) { @replaced.remove((id, version)) }

pub fn Posts.guard_rules(self, before: Posts, edit tx: Tx) {
  // `State.rules` has it proved that each marked version keeps the features that were counted.
  Posts { by_id, replaced: _ } = self
  only_poster = by_id.all_old_rows(before.by_id, post => post.poster_id == tx.user_id)
  kept_only_poster = tx.keeps_rule("only its poster changes a post", only_poster)
  proved require kept_only_poster

  same_post = by_id.all_changes(before.by_id, (_, earlier, later) => match (earlier, later) {
    (some(was), some(post)) => post.poster_id == was.poster_id
      and post.poster_name == was.poster_name
      and post.day == was.day
    (some(_), none) => false
    (none, _) => true
  })

  kept_same_post = tx.keeps_rule("a post stays, with its poster and its day", same_post)
  proved require kept_same_post

  true_poster = by_id.all_new_values(before.by_id, post => post.poster_id, id => id == tx.user_id)
  kept_true_poster = tx.keeps_rule("nobody posts in another's name", true_poster)
  proved require kept_true_poster
}
