// Checks 1,000 of the largest posts in a store that's full. That takes over a minute on the gate's
// development build, so the gate doesn't run it. README.md says how to.
import ../test/full_check
import ../test/harness

fn main() {
  full_check.try_a_check_when_full(harness.server_url(), 1_000, "800M")
}
