// Keeps enough memory free for a full store to serve its members.
import runtime
import settings

// With less, what a full store leaves free can't hold a password's hash, or the undoing of a mark
// on one of the largest posts.
const least_memory_limit = 256 << 20

pub fn check_memory_limit() {
  if runtime.read(:memory_limit) is some(limit) and limit < least_memory_limit {
    fail settings.invalid("STET_MEMORY", "the server needs a memory limit of at least 256M")
  }
}
