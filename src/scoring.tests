import random
import ./counts { Amount }

// With as many useful marks as unwanted ones, this is Laplace's rule: 100 ln((3 + 1) / (1 + 1)).
expect word_points(Weighted { useful: 3, unwanted: 1 }, Weighted { useful: 9, unwanted: 9 }) == 69
expect word_points(Weighted { unwanted: 1 }, Weighted { useful: 9, unwanted: 89 }) == -44
expect base_points(Weighted {}) == 0
expect base_points(Weighted { useful: 1, unwanted: 7 }) == -139

test "a word that was never seen says nothing" (totals: Weighted) {
  expect word_points(Weighted {}, totals) == 0
}

test "a word seen under only one verdict never argues for the other" (
  seen: Amount,
  totals: Weighted,
) {
  expect word_points(Weighted { useful: seen }, totals) >= 0
  expect word_points(Weighted { unwanted: seen }, totals) <= 0
}

test "a word that's in more useful posts is worth no less" (
  word: Weighted,
  more: Amount,
  totals: Weighted,
) {
  better = Weighted { ..word, useful: max(word.useful, more) }
  expect word_points(better, totals) >= word_points(word, totals)
}

fn any_extreme() -> Amount { Amount.units(each(0, 1, 100, 100 << 56, Int.max_value())) }

test "the largest counts fit" {
  word = Weighted { useful: any_extreme(), unwanted: any_extreme() }
  totals = Weighted { useful: any_extreme(), unwanted: any_extreme() }
  expect word_points(word, totals).abs() < 10_000 and base_points(totals).abs() < 10_000
}

fn worth(points: Points) -> Evidence {
  Evidence { kind: :word, text: "", counts: Weighted {}, points }
}

test "only the fifteen strongest words count, either way" {
  scored = score(7, List.filled_by(20, i => worth(if i % 2 == 0 { i } else { -i })))
  expect scored.decided_by.map(item => item.points.abs()) == List.filled_by(15, i => 19 - i)
  expect scored.points == 7 - 12
  expect score(0, [worth(0)]).decided_by.is_empty()
}

// The ranking in README.md, a strength at a time.
fn plainly_ranked(evidence: [Evidence]) -> List<Evidence> {
  by_text = evidence.sorted_by(item => item.text.bytes)
  listed = by_text.filter(item => item.kind is :author) + by_text.filter(item => item.kind is :word)
  var ranked = List<Evidence>()
  for strength in reverse 1..=3 {
    positive = listed.filter(item => item.points == strength)
    negative = listed.filter(item => item.points == -strength)
    for turn in 0..listed.size {
      if turn < positive.size { ranked.push(positive[turn]) }
      if turn < negative.size { ranked.push(negative[turn]) }
    }
  }

  ranked
}

type FewPoints = Int where -3 <= it <= 3

// Every text is both a word and an author, and there are enough that some are left out.
test "ties are ranked by turns, kind and text, in whatever order they come" (
  points: [FewPoints; 24],
  seed: u64,
) {
  texts = ["a", "a b", "a1", "a10", "a2", "ab", "b", "z", "é", "ω", "\u{fa0e}", "\u{20000}"]
  var evidence = List.filled_by(24, i => {
    Evidence { ..worth(points[i]), kind: Kind.all[i % 2], text: texts[i / 2] }
  })

  expected = plainly_ranked(evidence)
  var rng = random.new(seed)
  rng.shuffle(edit evidence)
  expect score(0, evidence).decided_by == expected.first_items(15)
}
