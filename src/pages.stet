// How scored posts are shared among a page's sections.
import ./counts { Verdict }
import ./pins { Pin }
import ./scoring { Score }

const max_uncertain = 3

// Within this many points of 0, the filter gives a post between a 10% and a 90% chance.
const uncertain_points = 220

// Naive Bayes is surer than it should be. So however sure it is, one unmarked post in this many is
// still offered to learn from, up to `max_uncertain`.
const posts_per_uncertain = 5

pub data Entry { id: Text, score: Score, mark: Verdict? = none, pin: Pin? = none }

pub data Page {
  pinned: List<Entry>,
  likely: List<Entry>,
  uncertain: List<Entry>,
  rest: List<Entry>,
}

pub spec fn Page.all(self) -> [Entry] { @pinned + @likely + @uncertain + @rest }

// A reader's own mark on a post overrules their filter.
fn Entry.is_likely(self) -> Bool {
  if @mark is some(verdict) { verdict is :useful } else { @score.points > 0 }
}

fn uncertain_count(unmarked: [Entry]) -> Size {
  close_calls = unmarked.count(entry => entry.score.points.abs() <= uncertain_points)
  min(max_uncertain, max(close_calls, unmarked.size / posts_per_uncertain))
}

// Pinned posts keep their order. The uncertain ones come least certain first, and the others
// highest score first.
pub fn arrange(entries: [Entry]) -> Page {
  // Each entry is in exactly one section, and a pinned one is never left to the filter.
  claim is_permutation(result.all(), entries)
  claim every entry in entries {
    if entry.pin is not none { result.pinned.has(entry) }
  }

  // A post that the filter or the reader favors is never put with the rest, nor the other way
  // round.
  claim every entry in result.rest {
    entry.mark == :unwanted or (entry.mark is none and entry.score.points <= 0)
  }

  claim every entry in result.likely {
    entry.mark == :useful or (entry.mark is none and entry.score.points > 0)
  }

  claim result.uncertain.size <= 3 and every entry in result.uncertain { entry.mark is none }

  filtered = entries.filter(entry => entry.pin is none)
  unmarked =
    filtered.filter(entry => entry.mark is none).sorted_by(entry => entry.score.points.abs())
  marked = filtered.filter(entry => entry.mark is not none)
  offered = uncertain_count(unmarked)
  settled = (unmarked[offered..] + marked).sorted_by(entry => -entry.score.points)
  Page {
    pinned: entries.filter(entry => entry.pin is not none),
    likely: settled.filter(entry => entry.is_likely()),
    uncertain: unmarked[..offered],
    rest: settled.filter(entry => not entry.is_likely()),
  }
}
