fn words_in(abstract: Str) -> List<Text> { of_paper("", abstract, []).map(feature => feature.text) }

expect words_in("Graph cuts, and GRAPH-based cuts.") == ["graph", "cuts", "based"]
expect words_in("We show that x is 42 in p53 and 3D") == ["show", "p53", "3d"]
expect words_in("e\u{fb03}cient ef\u{ad}ficient") == ["efficient"]
expect words_in("Schr\u{f6}dinger SCHRO\u{308}DINGER") == ["schrödinger"]
expect words_in("हिन्दी Ελληνικά") == ["हिन्दी", "ελληνικά"]
expect words_in("a".repeat(101)) == []
expect words_in("Matrigel™ and Matrigel®") == ["matrigel"]
expect words_in("Moore´s ´law´") == ["moore", "law"]
expect words_in("CO₂ \u{2f08}\u{2f2f}") == ["co2", "人工"]  // A PDF may have radicals for letters.

expect named(:word, " Graphs ") == Feature { kind: :word, text: "graphs" }
expect named(:word, "the") is none
expect named(:word, "two words") is none
expect named(:author, "A.  Lovelace") == named(:author, "a lovelace")
expect named(:author, "O´Brien") == named(:author, "O'Brien")
expect named(:author, "?") is none

test "an author is apart from a word that's spelled the same" {
  found = of_paper("Bayes", "nets", ["Bayes"]).map(feature => "{feature.kind.name} {feature.text}")
  expect found == ["word bayes", "word nets", "author bayes"]
}

fn can_be_named(text: Str) -> Bool {
  of_paper(text, "", [text]).all(feature => named(feature.kind, feature.text) == feature)
}

test "a reader can name any feature by the text that they're shown" (text: Text) {
  expect can_be_named(text)
}

test "that holds for every character of the first two planes" {
  set_time_limit(120s)
  for code in 0..0x20000 {
    if Char.of(u32(code)) is some(c) { expect can_be_named("x{c} {c}x") }
  }
}

test "punctuation and symbols end a word, and add nothing to it" {
  set_time_limit(120s)
  for code in 0..0x20000 {
    c = Char.of(u32(code)) else continue

    // A few symbols are only a way to draw one letter, such as a circled one.
    is_drawn_letter = unicode.nfkc("{c}").char_list() is [plain] and unicode.is_letter(plain)
    if unicode.is_punctuation_or_symbol(c) and not is_drawn_letter {
      expect words_in("graph{c}cuts") == ["graph", "cuts"]
      expect named(:author, "Ada{c}Lovelace{c}") == named(:author, "Ada Lovelace")
    }
  }
}

const raised_digits = "⁰¹²³⁴⁵⁶⁷⁸⁹"

test "anywhere in any author's name, a raised digit is like an asterisk" (
  before: Text,
  after: Text,
) {
  starred = "{before}*{after}"
  for digit in raised_digits.chars {
    footnoted = "{before}{digit}{after}"
    expect of_paper("", "", [footnoted]) == of_paper("", "", [starred])
    expect named(:author, footnoted) == named(:author, starred)
  }
}

test "that's all that sets the spelling of an author apart from a word's" {
  set_time_limit(120s)
  for code in 0..0x20000 {
    c = Char.of(u32(code)) else continue
    expected = if raised_digits.char_list().has(c) { "ada" } else { runs("ada{c}").join(" ") }
    expect named(:author, "ada{c}")?.text == expected
  }
}

expect words_in("yeast¹ m² ³H") == ["yeast1", "m2", "3h"]
expect named(:word, "yeast¹") == Feature { kind: :word, text: "yeast1" }
