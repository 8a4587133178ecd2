// The stored data, and the rules that every change to it has to follow.
import server/saved_state { Tx }
import server/store
import ./counts { Percent, Verdict, is_moved }
import ./features { Feature }
import ./filters { Filters }
import ./heads { Heads }
import ./invitations { Invitations }
import ./pins { Pins }
import ./posts { Posts, Version }
import ./readers { Reader }

pub type State {
  pub invitations: Invitations = Invitations(),
  pub posts: Posts = Posts(),
  pub filters: Filters = Filters(),
  pub pins: Pins = Pins(),
  pub heads: Heads = Heads(),
}

pub State is store.Tables

pub const database = saved_state.Database<State>.new()

// Returns a copy in which the reader has set this weight, if there is one. So a trial shows just
// what setting it would. The copy is cheap, since it shares the tables' rows.
pub fn State.trying(self, reader: Reader, lab_weight: Percent?) -> State {
  claim identical(result, State { ..self, filters: result.filters })
  claim result.filters.lab_weight(reader) == (lab_weight else @filters.lab_weight(reader))
  claim result.filters.differs_only_in_weights(@filters)

  var tried = copy self
  if lab_weight is some(weight) { tried.filters.set_lab_weight(reader, weight) }
  tried
}

// A job calls this soon after an edit, to delete the version that it replaced. If a mark still
// counts that version, it stays, and `set_mark` deletes it with the last such mark.
pub fn State.sweep_replaced(edit self, id: Str, version: Version) {
  claim if (old self).adds_up() { @adds_up() }

  if @filters.is_marked(id, version) {
    @posts.cancel_sweep(id, version)
  } else {
    @posts.drop_replaced(id, version)
  }

  proof filters.only_marked_versions_matter(@filters, old @posts, @posts)
}

// Returns what the reader's mark on the post counts, which is nothing if they have no mark.
pub fn State.counted_features(self, reader: Reader, id: Str) -> Set<Feature> {
  @posts.features_of(id, @filters.marked_version(reader, id) else return Set())
}

// Marks the post as it is now, in place of any mark that it had. To undo a mark, pass none.
pub fn State.set_mark(edit self, reader: Reader, id: Str, to: Verdict?) {
  // The reader's counts lose just what any earlier mark had added, and gain the post's present
  // words and authors. Nobody else's move.
  claim @filters.mark(reader, id) == to
  claim every anyone: Reader, feature: Feature {
    is_own = anyone.id == reader.id
    was_counted = is_own and (old self).counted_features(reader, id).has(feature)
    is_counted = is_own and (old self).posts.existing(id).features.has(feature)
    is_moved(
      (old self).filters.tally(anyone, feature).marked,
      @filters.tally(anyone, feature).marked,
      if was_counted { (old self).filters.mark(reader, id) } else { none },
      if is_counted { to } else { none },
    )
  }

  claim if to is none {
    @filters.has_undone(old @filters, reader, id, (old self).counted_features(reader, id))
  }

  claim every any_id: Text { identical(@posts.get(any_id), (old @posts).get(any_id)) }
  claim if (old self).adds_up() { @adds_up() }

  post = @posts.existing(id)

  // `Filters.set_mark` moves the counts of just one version's features. So a mark on an earlier
  // version is undone first, by that version's, and then the present one is marked afresh.
  if @filters.marked_version(reader, id) is some(marked) and marked != post.version {
    @filters.set_mark(reader, id, marked, @posts.features_of(id, marked), none)
    if not @filters.is_marked(id, marked) { @posts.drop_replaced(id, marked) }
    proof filters.only_marked_versions_matter(@filters, old @posts, @posts)
  }

  @filters.set_mark(reader, id, post.version, post.features, to)
}

// Other writers wait for a change, so a removed member's rows go about this many at a time.
const rows_per_batch = 2_000

// Deletes some of a removed member's data, and returns false once none was left. Their posts stay.
// The library calls this as that member.
pub fn State.forget_member(edit self, edit tx: Tx, _member_id: Str) -> Bool {
  require tx.members.get(tx.user_id) is none

  // It goes on until none of their marks is left in the pool.
  claim result or every id: Text { @filters.mark(readers.of_change(tx), id) is none }

  // A new table won't compile until it's listed here.
  State { invitations: _, posts: _, filters: _, pins: _, heads: _ } = self
  reader = readers.of_change(tx)

  // Their marks are undone first, which takes them out of the pool.
  var rows = 0
  while rows < rows_per_batch {
    (id, _) = @filters.marks_page(reader, "", 1).items.first() else break
    rows += 2 * (@counted_features(reader, id).size + 1)
    @set_mark(reader, id, none)
  }

  // allow(slow-guard): the store counts the marks without visiting them
  rows > 0 or @filters.forget(reader, rows_per_batch) or @pins.forget(reader, rows_per_batch)
}

// Each reader's marked counts, and the pool's, are the sum of the marks that stand.
pub spec fn State.adds_up(self) -> Bool { @filters.adds_up(@posts) }

pub spec fn State.has_valid_pins(self) -> Bool {
  @pins.match_posts(@posts) and @pins.openings_are_past()
}

pub proof fn new_state_is_valid() { claim State {}.adds_up() and State {}.has_valid_pins() }

pub State is saved_state.Stored {
  keeps_members = true

  // This runs after every change, whichever route made it. If a rule is broken, nothing is saved.
  fn rules(before: State, after: State, edit tx: Tx) {
    // A new table won't compile until it's listed here.
    State { invitations, posts, filters, pins, heads } = after
    invitations.guard_rules(before.invitations, edit tx)
    posts.guard_rules(before.posts, edit tx)
    filters.guard_rules(before.filters, edit tx)
    pins.guard_rules(before.pins, edit tx)
    heads.guard_rules(before.heads, edit tx)

    // These are proved for every route and job, and never run.
    if not tx.skips_proof {
      proved require if before.adds_up() { after.adds_up() }
      proved require if before.has_valid_pins() { after.has_valid_pins() }
    }
  }
}
