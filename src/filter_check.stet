// How well a reader's filter would have sorted the posts that they've marked, each without the help
// of its own mark.
import json { Json }
import ./counts { Percent, Verdict }
import ./filters
import ./readers { Reader }
import ./scoring { Score }
import ./state { State }

const max_checked = 1_000
const max_misplaced = 20

pub data Sorted is Json { likely: Size, rest: Size }
pub data Misplaced is Json { id: Text, title: Text, verdict: Verdict, score: Score }

pub data Report is Json {
  lab_weight: Percent,
  useful: Sorted,
  unwanted: Sorted,
  misplaced: List<Misplaced>,
}

// This leaves out the words behind the points. A full store may not have room for 1,000 posts'.
data Checked { id: Text, verdict: Verdict, points: Int }

fn Checked.is_likely(self) -> Bool { @points > 0 }

fn sorted(checked: [Checked], verdict: Verdict) -> Sorted {
  Sorted {
    likely: checked.count(post => post.verdict == verdict and post.is_likely()),
    rest: checked.count(post => post.verdict == verdict and not post.is_likely()),
  }
}

spec fn is_misplaced(verdict: Verdict, points: Int) -> Bool {
  match verdict {
    :useful => points <= 0
    :unwanted => points > 0
  }
}

// The sort is stable, so ties keep their order.
fn worst(checked: [Checked]) -> List<Checked> {
  claim every post in result {
    checked.has(post) and is_misplaced(post.verdict, post.points)
  }

  claim result.size == min(20, checked.count(post => is_misplaced(post.verdict, post.points)))

  // The farthest from 0 are chosen, and come first.
  claim every i in 1..result.size { result[i].points.abs() <= result[i - 1].points.abs() }
  claim every post in checked {
    not is_misplaced(post.verdict, post.points)
      or result.has(post)
      or every listed in result { post.points.abs() <= listed.points.abs() }
  }

  misplaced = checked.filter(post => post.is_likely() != (post.verdict is :useful))
  copy misplaced.sorted_by(post => -post.points.abs()).first_items(max_misplaced)
}

fn score(state: State, reader: Reader, id: Str) -> Score {
  found = state.posts.existing(id).features
  state.filters.score_unmarked(reader, id, found, state.counted_features(reader, id))
}

// Nothing calls this, which is here for its claim: whether or not the post has been edited since it
// was marked, that's just what undoing the mark would show.
pub fn score_is_undone(edit state: State, reader: Reader, id: Str) -> Bool {
  claim result

  foreseen = score(state, reader, id)
  (before, counted) = (copy state.filters, state.counted_features(reader, id))
  state.set_mark(reader, id, none)
  found = state.posts.existing(id).features
  _ = filters.unmarked_is_undone(before, state.filters, reader, id, found, counted)
  foreseen == state.filters.score(reader, found)
}

spec fn counts_up(
  tallied: Sorted,
  wanted: Verdict,
  marks: [(Text, Verdict)],
  state: State,
  reader: Reader,
) -> Bool {
  tallied.likely + tallied.rest == marks.count(((_, verdict)) => verdict == wanted)
    and tallied.likely
      == marks.count(((id, verdict)) => verdict == wanted and score(state, reader, id).points > 0)
}

pub fn report(state: State, reader: Reader) -> Report {
  claim result.lab_weight == state.filters.lab_weight(reader)

  // Each of the first 1,000 marks is counted once, on the side of 0 where its post scores.
  spec first = state.filters.marks_page(reader, "", 1_000).items
  claim counts_up(result.useful, :useful, first, state, reader)
  claim counts_up(result.unwanted, :unwanted, first, state, reader)

  // Each post that's listed is on the wrong side of 0 for its verdict, by its own unmarked score.
  claim every listed in result.misplaced {
    state.posts.get(listed.id) is some(post)
      and listed.title == post.paper.title
      and listed.score == state.filters.score_unmarked(
        reader,
        listed.id,
        post.features,
        state.counted_features(reader, listed.id),
      )
      and first.has((listed.id, listed.verdict))
      and is_misplaced(listed.verdict, listed.score.points)
  }

  marks = state.filters.marks_page(reader, "", max_checked).items
  checked =
    marks.map(((id, verdict)) => Checked { id, verdict, points: score(state, reader, id).points })
  Report {
    lab_weight: state.filters.lab_weight(reader),
    useful: sorted(checked, :useful),
    unwanted: sorted(checked, :unwanted),
    misplaced: worst(checked).map(post => Misplaced {
      id: post.id,
      title: state.posts.existing(post.id).paper.title,
      verdict: post.verdict,
      score: score(state, reader, post.id),
    }),
  }
}
