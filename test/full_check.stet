// Has the built server check a reader's marks, change a weight and undo a mark on an edited post,
// in a store that's full.
import json { Json }
import ./harness {
  Entry, edit_post, fill, join, join_posters, kill, largest_post, log_in, mark, post, server_url,
  set_weight, start, store, summary, undo,
}

data Sorted is Json { likely: Int, rest: Int }
data Report is Json { useful: Sorted, unwanted: Sorted, misplaced: List<Entry> }

// The head marks this many of the largest posts, and checks them once more posts have filled
// `memory`. slow/largest_check.stet does this with 1,000.
pub fn try_a_check_when_full(url: Url, marks: Size, memory: Setting) {
  server = start(store("checked", memory))
  head = log_in(url, "head")
  (ann, posters) = (join(url, head, "ann"), join_posters(url, head))
  edited = post(posters[1], largest_post(0, mentions: ["head", "ann"]))
  mark(ann, edited.id, true)
  edit_post(posters[1], edited.id, largest_post(5_000))

  for i in 0..marks {
    posted = post(posters[i % 4], largest_post(i, mentions: ["ann"]))
    mark(head, posted.id, i % 3 == 0)
  }

  _ = fill(posters, i => largest_post(marks + i, mentions: ["ann"]))

  for weight in [100, 25] {
    started = Clock.monotonic()
    Report { useful, unwanted, misplaced } =
      head.get_json<Report>("/filter/check?lab_weight={weight}")
    if Clock.monotonic() - started > 10s { panic("the check took over 10 seconds") }
    if useful.likely + useful.rest + unwanted.likely + unwanted.rest != marks {
      panic("the check left out marks")
    }

    if misplaced.size != 20 { panic("the check didn't list 20 misplaced posts") }
  }

  // These are a member's, since the library is stricter with those than with a head's.
  undo(ann, edited.id)
  set_weight(ann, 25)
  if summary(ann).lab_weight != 25 { panic("the weight wasn't saved") }
  kill(server)
}

fn main() { try_a_check_when_full(server_url(), 250, "300M") }
