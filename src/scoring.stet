// Naive Bayes, in whole points. 100 points multiply the odds that a post is useful by e, so a
// post's score is a plain sum that its reader can check by hand.
import json { Json }
import ./counts { Weighted }
import ./features { Feature, Kind }

// Only this many of a post's words and authors count. That keeps the explanation complete, and a
// long tail of weak words from drowning a few telling ones.
const max_reasons = 15

// Each word is taken to have been seen this many more times, shared between the two verdicts as
// the marks are. An even share would make a word that was only seen in unwanted posts look useful
// to a reader who rejects most things.
const imagined_sightings = 2.0

// Counts are below 2^57, so no ratio of them is worth more than this.
pub type Points = Int where -10_000 <= it <= 10_000

// One word or author, and what it says. Positive points mean useful.
pub data Evidence { kind: Kind, text: Text, counts: Weighted, points: Points }
pub Evidence is Json

pub spec fn times_listed(evidence: [Evidence], feature: Feature) -> Int {
  evidence.count(item => item.kind == feature.kind and item.text == feature.text)
}

pub data Score { points: Int, base_points: Points, decided_by: List<Evidence> }
pub Score is Json

fn points_for(odds: F64) -> Points {
  (100.0 * odds.ln()).round().to_int(-10_000, 10_000) else panic("odds are a ratio of counts")
}

// What a post scores before any of its words are read. `totals` counts the marked posts.
pub fn base_points(totals: Weighted) -> Points {
  points_for((F64(totals.useful) + 1.0) / (F64(totals.unwanted) + 1.0))
}

// Compares how often a word is in useful posts with how often it's in unwanted ones.
pub fn word_points(word: Weighted, totals: Weighted) -> Points {
  (useful, unwanted) = (F64(totals.useful) + 1.0, F64(totals.unwanted) + 1.0)
  imagined = imagined_sightings / (useful + unwanted)
  points_for((F64(word.useful) / useful + imagined) / (F64(word.unwanted) / unwanted + imagined))
}

// The item with the lowest rank is listed next, after one that was worth `last`. That's the
// strongest, and in a tie the two signs take turns, positive first. Within a sign, authors come
// before words, and each go in the byte order of their text.
fn Evidence.rank_after(self, last: Points?) -> (Int, Bool, Bool, Bool, Str) {
  (-@points.abs(), @points == last, @points < 0, @kind is :word, @text[..])
}

// Of the evidence that says something and isn't listed yet, this item has the lowest rank.
spec fn is_next(item: Evidence, listed: [Evidence], evidence: [Evidence]) -> Bool {
  last = listed.last()?.points
  item.points != 0 and listed.count_of(item) < evidence.count_of(item) and every other in evidence {
    other.points == 0
      or listed.count_of(other) >= evidence.count_of(other)
      or item.rank_after(last) <= other.rank_after(last)
  }
}

spec fn is_ranked(listed: [Evidence], evidence: [Evidence]) -> Bool {
  every i in 0..listed.size { is_next(listed[i], listed[..i], evidence) }
}

pub fn score(base: Points, take evidence: List<Evidence>) -> Score {
  // The words that are shown account for the whole score.
  claim result.base_points == base
  claim result.points == base + result.decided_by.sum(item => item.points)
  claim every item in result.decided_by { (old evidence).has(item) }
  claim every feature: Feature {
    times_listed(result.decided_by, feature) <= times_listed(old evidence, feature)
  }

  // They're the strongest ones, in the order of their ranks.
  claim result.decided_by.size == min(15, (old evidence).count(item => item.points != 0))
  claim every item in old evidence {
    result.decided_by.has(item)
      or every shown in result.decided_by { item.points.abs() <= shown.points.abs() }
  }

  claim is_ranked(result.decided_by, old evidence)

  evidence.retain(item => item.points != 0)
  spec telling = evidence
  var decided_by = List<Evidence>()
  while decided_by.size < max_reasons {
    invariant is_permutation(decided_by + evidence, telling)
    invariant every shown in decided_by {
      every item in evidence { item.points.abs() <= shown.points.abs() }
    }

    invariant is_ranked(decided_by, old evidence)

    last = decided_by.last()?.points
    next = evidence.find_min_by(item => item.rank_after(last)) else break
    decided_by.push(evidence.swap_remove(next))
  }

  Score { points: base + decided_by.sum(item => item.points), base_points: base, decided_by }
}

// So long as no word or author is given two values, their order makes no difference.
pub proof fn order_is_ignored(base: Points, a: List<Evidence>, b: List<Evidence>) {
  require is_permutation(a, b), is_consistent(a)
  claim score(base, a) == score(base, b)

  (first, second) = (score(base, a).decided_by, score(base, b).decided_by)
  rankings_agree(first, second, a, b, first.size)
}

spec fn is_consistent(evidence: [Evidence]) -> Bool {
  every one in evidence {
    every other in evidence {
      one.kind != other.kind or one.text != other.text or one == other
    }
  }
}

proof fn rankings_agree(
  first: [Evidence],
  second: [Evidence],
  a: [Evidence],
  b: [Evidence],
  n: Int,
) {
  require is_permutation(a, b), is_consistent(a)
  require is_ranked(first, a), is_ranked(second, b)
  require 0 <= n <= first.size, n <= second.size
  claim first[..n] == second[..n]

  if n > 0 {
    rankings_agree(first, second, a, b, n - 1)
    prove is_next(first[n - 1], first[..n - 1], a) and is_next(second[n - 1], first[..n - 1], b)
  }
}
