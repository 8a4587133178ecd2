// Has the built server check a reader's marks, change a weight and undo a mark on an edited post,
// in a store that's full.
import error
import exec
import json { Json }
import settings
import ./harness { Entry, Posted, edit_post, join, largest_post, log_in, mark, put, start, undo }

data Summary is Json { lab_weight: Int }
data Sorted is Json { likely: Int, rest: Int }
data Report is Json { useful: Sorted, unwanted: Sorted, misplaced: List<Entry> }

// The head marks this many of the largest posts, and checks them once more posts have filled
// `memory`. slow/largest_check.stet does this with 1,000.
pub fn try_a_check_when_full(url: Url, marks: Size, memory: Setting) {
  server = start([
    exec.EnvVar { name: "DATA", value: "checked" },
    exec.EnvVar { name: "STET_MEMORY", value: memory },
  ])

  head = log_in(url, "head")
  posters = List.filled_by(4, i => join(url, head, "member{i}"))
  edited = posters[1].post_json<Posted>("/posts", json.encode(largest_post(0)))
  mark(posters[0], edited, true)
  edit_post(posters[1], edited.id, largest_post(5_000))

  var count = 0
  loop {
    draft = json.encode(largest_post(count))
    posted = posters[count % 4].post_json<Posted>(
      "/posts",
      draft,
    ) catch error.Error { code: "507", .. } {
      break
    }

    if count < marks { mark(head, posted, count % 3 == 0) }
    count += 1
  }

  for weight in [100, 25] {
    started = Clock.monotonic()
    Report { useful, unwanted, misplaced } =
      head.get_json<Report>("/filter/check?lab_weight={weight}")
    if Clock.monotonic() - started > 10s { panic("the check took over 10 seconds") }
    if useful.likely + useful.rest + unwanted.likely + unwanted.rest != marks {
      panic("the check left out marks")
    }

    if misplaced.size != 20 { panic("the check didn't list 20 misplaced posts") }
  }

  // The head's changes may use the store's reserve, so these are a member's.
  undo(posters[0], edited.id)
  put(posters[0], "/filter/lab_weight", json.object().put("percent", 25))
  if posters[0].get_json<Summary>("/filter").lab_weight != 25 { panic("the weight wasn't saved") }
  _ = exec.stop(server, :kill, 0s)
}

fn main() {
  try_a_check_when_full(settings.url("URL") else panic("URL isn't set"), 250, "300M")
}
