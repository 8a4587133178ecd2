// Decides when the store is full. The library's own test comes later, and goes by how much a change
// adds, which for a mark depends on what others have marked.
import error
import runtime
import settings
import server/config
import server/http { Request, Response }
import server/saved_state { Author, Edit }
import ./state { database, State }

// With less, what a full store leaves free can't hold a password's hash, or the undoing of a mark
// on one of the largest posts.
const least_memory_limit = 256 << 20

// The memory in use wavers by more than a post takes, so a full store stays full until it has this
// much room again. Otherwise whether it's full could hang on whose marks share a post's words.
const room_to_reopen = 4 << 20

pub fn check_memory_limit() {
  if runtime.read(:memory_limit) is some(limit) and limit < least_memory_limit {
    fail settings.invalid("STET_MEMORY", "the server needs a memory limit of at least 256M")
  }
}

// It starts as full, so that a restart doesn't reopen a full store.
pub type Gauge { was_full: Bool = true }

pub fn Gauge.is_full(edit self) -> Bool {
  @was_full = not config.has_memory_for_growth(if @was_full { room_to_reopen } else { 0 })
  @was_full
}

pub locked port Memory = Gauge { is_full }
default Memory = Gauge {}

// Makes a write that can add data. A full store refuses it without running `change`, so the refusal
// says nothing about what's stored.
pub inline fn add(request: Request, by: any Author, change: Edit<State, Response>) -> Response {
  is_full = Memory.is_full()
  database.write(request, by, (state, tx) => {
    // This is inside the write so that a repeat still gets its first response.
    if is_full {
      fail error.new_with_cause(507, "the store is full", :no_memory)
    }

    change(edit state, edit tx)
  })
}
