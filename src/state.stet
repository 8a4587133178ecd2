// The stored data, and the rules that every change to it has to follow.
import server/saved_state { Tx }
import server/store
import ./filters { Filters }
import ./invitations { Invitations }
import ./pins { Pins }
import ./posts { Posts }

pub type State {
  pub invitations: Invitations = Invitations(),
  pub posts: Posts = Posts(),
  pub filters: Filters = Filters(),
  pub pins: Pins = Pins(),
}

pub State is store.Tables

pub const database = saved_state.Database<State>.new()

pub State is saved_state.Stored {
  keeps_members = true

  // This runs after every change, whichever route made it. If a rule is broken, nothing is saved.
  fn rules(before: State, after: State, edit tx: Tx) {
    // A new table won't compile until it's listed here.
    State { invitations, posts, filters, pins } = after
    invitations.guard_rules(before.invitations, edit tx)
    posts.guard_rules(before.posts, edit tx)
    filters.guard_rules(before.filters, edit tx)
    pins.guard_rules(before.pins, edit tx)
  }
}
