// How well a reader's filter would have sorted the posts that they've marked, each without the help
// of its own mark.
import json { Json }
import ./counts { Percent, Verdict }
import ./readers { Reader }
import ./scoring { Score }
import ./state { State }

const max_checked = 1_000
const max_misplaced = 20

pub data Sorted is Json { likely: Size, rest: Size }
pub data Misplaced is Json { id: Text, title: Text, verdict: Verdict, score: Score }

pub data Report is Json {
  lab_weight: Percent,
  useful: Sorted,
  unwanted: Sorted,
  misplaced: List<Misplaced>,
}

// This leaves out the words behind the points. A full store may not have room for 1,000 posts'.
data Checked { id: Text, verdict: Verdict, points: Int }

fn Checked.is_likely(self) -> Bool { @points > 0 }

fn sorted(checked: [Checked], verdict: Verdict) -> Sorted {
  Sorted {
    likely: checked.count(post => post.verdict == verdict and post.is_likely()),
    rest: checked.count(post => post.verdict == verdict and not post.is_likely()),
  }
}

// The sort is stable, so ties keep their order.
fn worst(checked: [Checked]) -> List<Checked> {
  misplaced = checked.filter(post => post.is_likely() != (post.verdict is :useful))
  copy misplaced.sorted_by(post => -post.points.abs()).first_items(max_misplaced)
}

fn score(state: State, reader: Reader, id: Str) -> Score {
  state.filters.score_unmarked(reader, id, state.posts.existing(id).features)
}

pub fn report(state: State, reader: Reader) -> Report {
  marks = state.filters.marks_page(reader, "", max_checked).items
  checked =
    marks.map(((id, verdict)) => Checked { id, verdict, points: score(state, reader, id).points })
  Report {
    lab_weight: state.filters.lab_weight(reader),
    useful: sorted(checked, :useful),
    unwanted: sorted(checked, :unwanted),
    misplaced: worst(checked).map(post => Misplaced {
      id: post.id,
      title: state.posts.existing(post.id).paper.title,
      verdict: post.verdict,
      score: score(state, reader, post.id),
    }),
  }
}
