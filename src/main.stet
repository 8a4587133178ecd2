// A lab's shared feed of papers, which each reader's own filter sorts. NOTES.md lists the rules
// that must always hold, and README.md says what checks each of them.

import cores
import error
import settings
import system
import server/auth
import server/config
import server/http
import server/members
import server/saved_state
import ./accounts
import ./filter_routes
import ./filters
import ./heads { head_role }
import ./mark_routes
import ./page_routes
import ./pins
import ./post_routes
import ./privacy
import ./readers
import ./room
import ./state { database }

// Only a reader's own mark, or their leaving, moves their marked counts and the pool. So nothing is
// learned from a post that's shown, edited, opened or left unopened.
claim never uses filters.Filters.set_mark except [state.State.set_mark]

claim never uses state.State.set_mark except [
  mark_routes.mark,
  mark_routes.undo,
  state.State.forget_member,
]

// The rest of a filter changes only as its reader joins, corrects it, sets a weight or leaves.
claim never uses filters.Filters.start except [accounts.join, add_head]
claim never uses filters.Filters.correct except [filter_routes.correct, filter_routes.withdraw]

claim never uses filters.Filters.set_lab_weight except [
  filter_routes.set_lab_weight,
  state.State.trying,
]

claim never uses filters.Filters.forget except [state.State.forget_member]
claim never uses state.State.forget_member except [accounts.clean_up]

// A weight is only tried by routes that can't save.
claim never uses state.State.trying except [page_routes.show, filter_routes.show_check]

// Showing or marking a post doesn't count as opening it, and only the head's route drops required
// reading. So nothing else stops a pinned post from coming back.
claim never uses pins.Pins.forget except [state.State.forget_member]
claim never uses pins.Pins.open except [post_routes.open]
claim never uses pins.Pins.remove_required except [post_routes.remove_required]

// No request can make a head later than another.
claim never uses heads.Heads.appoint except [add_head]

// A full store lets only these through. Every other route of ours has to write through `room.add`,
// since package.stet keeps `database.write` to that module.
claim never uses room.write_even_if_full except [
  accounts.remove,
  filter_routes.set_lab_weight,
  filter_routes.withdraw,
  mark_routes.undo,
  post_routes.remove_required,
]

fn add_routes(edit router: http.Router<Text>) {
  accounts.add_routes(edit router)
  post_routes.add_routes(edit router)
  mark_routes.add_routes(edit router)
  filter_routes.add_routes(edit router)
  page_routes.add_routes(edit router)
  router.health("/healthz", () => true)
}

fn sign_in(request: http.SignInRequest) -> auth.SignIn<Text> {
  members.identify_caller(request, database.members())
}

// Everyone else joins by the head's invitation, so an empty lab can't start unless one is named.
fn add_head() {
  members.add_admin_from_env_with("HEAD_NAME", "HEAD_PASSWORD", database, head_role, (draft, _) => {
    draft.state.heads.appoint(draft.tx)
    draft.state.filters.start(readers.of_change(draft.tx))
  })

  if not database.members().list(limit: 1).items.is_empty() { return }
  if not settings.has("HEAD_NAME") {
    fail error.other("the lab has no members, so set HEAD_NAME and HEAD_PASSWORD")
  }

  // That head was added once, and everyone has since left. The settings are right, so keep serving.
  Log.line("the lab has no members, so restart with a HEAD_NAME that hasn't been used")
}

fn main() {
  system.private_file_modes()  // so that this machine's other users can't read what it saves
  host = settings.host("HOST") else "127.0.0.1"
  port = settings.port("PORT") else 8080

  // The largest post fits in this even if its JSON escapes every character.
  http_config = http.Config { max_body: 400_000, staff_role: head_role }

  // Check the settings first, since opening the data may upgrade it, and that can't be undone.
  http_config.validate(host)
  room.check_memory_limit()
  with saved_state.Store = database.open() {
    add_head()
    cores.each(config.core_count(port), _ => {
      http.serve(
        host,
        port,
        http_config,
        sign_in,
        http.coded_errors,
        add_routes,
        store: database.upkeep(),
      )
    })
  }
}
