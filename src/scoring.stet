// Naive Bayes, in whole points. 100 points multiply the odds that a post is useful by e, so a
// post's score is a plain sum that its reader can check by hand.
import json { Json }
import ./counts { Counts }
import ./features { Feature, Kind }

// Only this many of a post's words and authors count. That keeps the explanation complete, and a
// long tail of weak words from drowning a few telling ones.
const max_reasons = 15

// Each word is taken to have been seen this many more times, shared between the two verdicts as
// the marks are. An even share would make a word that was only seen in unwanted posts look useful
// to a reader who rejects most things.
const imagined_sightings = 2.0

// Counts are below 2^56, so no ratio of them is worth more than this.
pub type Points = Int where -10_000 <= it <= 10_000

// One word or author, and what it says. Positive points mean useful.
pub data Evidence { kind: Kind, text: Text, counts: Counts, points: Points }
pub Evidence is Json

pub spec fn times_listed(evidence: [Evidence], feature: Feature) -> Int {
  evidence.count(item => item.kind == feature.kind and item.text == feature.text)
}

pub data Score { points: Int, base_points: Points, decided_by: List<Evidence> }
pub Score is Json

fn points_for(odds: F64) -> Points {
  (100.0 * odds.ln()).round().to_int(-10_000, 10_000) else panic("odds are a ratio of counts")
}

// What a post scores before any of its words are read. `totals` counts the marked posts.
pub fn base_points(totals: Counts) -> Points {
  points_for((F64(totals.useful) + 1.0) / (F64(totals.unwanted) + 1.0))
}

// Compares how often a word is in useful posts with how often it's in unwanted ones.
pub fn word_points(word: Counts, totals: Counts) -> Points {
  (useful, unwanted) = (F64(totals.useful) + 1.0, F64(totals.unwanted) + 1.0)
  imagined = imagined_sightings / (useful + unwanted)
  points_for((F64(word.useful) / useful + imagined) / (F64(word.unwanted) / unwanted + imagined))
}

pub fn score(base: Points, take evidence: List<Evidence>) -> Score {
  // The words that are shown account for the whole score.
  claim result.base_points == base
  claim result.points == base + result.decided_by.sum(item => item.points)
  claim every item in result.decided_by { (old evidence).has(item) }
  claim every feature: Feature {
    times_listed(result.decided_by, feature) <= times_listed(old evidence, feature)
  }

  // They're the strongest ones.
  claim result.decided_by.size == min(15, (old evidence).count(item => item.points != 0))
  claim every item in old evidence {
    result.decided_by.has(item)
      or every shown in result.decided_by { item.points.abs() <= shown.points.abs() }
  }

  evidence.retain(item => item.points != 0)
  evidence.sort_by(item => -item.points.abs())

  // This is a copy, since a truncated list would keep room for every word of every post on a page.
  decided_by = copy evidence.first_items(max_reasons)
  Score { points: base + decided_by.sum(item => item.points), base_points: base, decided_by }
}
