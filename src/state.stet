// The stored data, and the rules that every change to it has to follow.
import server/saved_state { Tx }
import server/store
import ./invitations { Invitations }
import ./posts { Posts }

pub type State { pub invitations: Invitations = Invitations(), pub posts: Posts = Posts() }
pub State is store.Tables

pub const database = saved_state.Database<State>.new()

pub State is saved_state.Stored {
  keeps_members = true

  // This runs after every change, whichever route made it. If a rule is broken, nothing is saved.
  fn rules(before: State, after: State, edit tx: Tx) {
    State { invitations, posts } = after  // A new table won't compile until it's listed here.
    invitations.guard_rules(before.invitations, edit tx)
    posts.guard_rules(before.posts, edit tx)
  }
}
