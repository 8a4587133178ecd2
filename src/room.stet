// Keeps room in a full store for logging in, undoing and leaving, by stopping additions before the
// library would. The library's own test lets a head use up the room that logins need, and goes by
// how much a change adds, which depends on what others have marked.
import error
import runtime
import settings
import system
import server/config
import server/http { Request, Response }
import server/rules { Actor }
import server/saved_state { Author, Edit }
import server/slots
import ./state { database, State }

// With less, what a full store leaves free can't hold a password's hash, or the undoing of a mark
// on one of the largest posts.
const least_memory_limit = 256 << 20

// The store is full this far short of 70% of the limit. From 75%, the runtime stops a request that
// needs a few megabytes, and at the least limit, a few hundred connections would close that gap.
const headroom = 16 << 20

// Writes that run together can all find the same room free, and each holds memory until it's saved.
// So only one may run for each this many bytes of the limit.
const memory_per_write = 64 << 20

// The memory in use wavers by more than a post takes, so a full store stays full until it has this
// much room again. Otherwise whether it's full could hang on whose marks share a post's words.
const room_to_reopen = 4 << 20

pub fn check_memory_limit() {
  if runtime.read(:memory_limit) is some(limit) and limit < least_memory_limit {
    fail settings.invalid("STET_MEMORY", "the server needs a memory limit of at least 256M")
  }
}

// It starts as full, so that a restart doesn't reopen a full store.
pub type Gauge { was_full: Bool = true }

pub fn Gauge.is_full(edit self) -> Bool {
  needed = headroom + (if @was_full { room_to_reopen } else { 0 })
  @was_full = not config.has_memory_for_growth(needed)
  @was_full
}

pub locked port Memory = Gauge { is_full }
default Memory = Gauge {}

// Waits until a write may run, and tells it whether the store is full.
inline fn in_turn(write: fn(Bool) -> Response fails error.Error) -> Response {
  at_once = (runtime.read(:memory_limit) else system.no_limit) / memory_per_write
  slots.run_when_free("writes", () => at_once, forever, () => write(Memory.is_full()))
    else fail error.unavailable("too many writes are waiting")
}

fn no_room() -> error.Error { error.new_with_cause(507, "the store is full", :no_memory) }

// Makes a write that can add data. A full store refuses it without running `change`, so the refusal
// says nothing about what's stored.
pub inline fn add(request: Request, by: any Author, change: Edit<State, Response>) -> Response {
  in_turn(is_full => database.write(request, by, (state, tx) => {
    // This is inside the write so that a repeat still gets its first response.
    if is_full { fail no_room() }
    change(edit state, edit tx)
  }))
}

// The same for joining, where server/members makes the write.
pub inline fn add_member(sign_up: fn() -> Response fails error.Error) -> Response {
  in_turn(is_full => if is_full { fail no_room() } else { sign_up() })
}

// Makes a write that removes data, or adds at most one small row for each member.
pub inline fn write_even_if_full(
  request: Request,
  by: Actor<Text>,
  change: Edit<State, Response>,
) -> Response {
  in_turn(is_full => {
    // Idempotency keys are stored too, and enough of them would overfill the store.
    author = if is_full { by.ignore_idempotency_key() } else { by }
    database.write(request, author, (state, tx) => {
      tx.allow_when_full()
      change(edit state, edit tx)
    })
  })
}
