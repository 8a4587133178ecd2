// The built server has to serve a full store at the least memory limit, and not start with less.
import exec
import io
import tasks
import ./harness {
  Counts, delete, fill, join, join_posters, kill, largest_post, log_in, mark, post, program,
  server_url, start, store, summary, undo,
}

// Opening this would upgrade it.
const old_journal: [u8] = embed "data/before_edits.journal"

fn try_the_least_limit(url: Url) {
  var server = start(store("least", "256M"))
  head = log_in(url, "head")
  (ann, bo) = (join(url, head, "ann"), join(url, head, "bo"))
  marked = List.filled_by(12, i => post(ann, largest_post(i)))
  for posted in marked {
    mark(ann, posted.id, true)
    mark(bo, posted.id, false)
  }

  _ = fill(join_posters(url, head), i => largest_post(i, mentions: ["ann"]))
  ann_again = log_in(url, "ann")
  for posted in marked[..4] { undo(ann_again, posted.id) }
  delete(head, "/members/bo")
  _ = tasks.sleep(10s)

  // A new head copies the pool before any more of Bo's marks can be taken out.
  kill(server)
  server = start(store("least", "1G"), "next")
  pool = summary(log_in(url, "next")).from_lab
  if pool != Counts { useful: 8, unwanted: 0 } { panic("a leaver's marks are still in the pool") }
  kill(server)
}

fn try_too_little(memory: Setting) {
  options = exec.Start { settings: store("old", memory), overrides: exec.any_environment() }
  refusal = exec.run(program(), options, timeout: 10s) catch _ {
    panic("the server runs with less than the least limit")
  }

  if refusal.code() != 2 or not refusal.error.contains("at least 256M") {
    panic("the server didn't say how much memory it needs")
  }

  if io.list_names("old") != ["state.1"] or io.read("old/state.1") != old_journal {
    panic("the server touched the data")
  }
}

fn main() {
  url = server_url()
  io.make_folders("old")
  io.save("old/state.1", old_journal)
  too_little: List<Setting> = ["268435455", "255M", "192M", "128M", "112M", "100M", "64M", "16M"]
  for memory in too_little { try_too_little(memory) }

  try_the_least_limit(url)
}
