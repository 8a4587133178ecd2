// What a filter sees of a paper: its distinct words, and its authors.
import json { Json }
import unicode

// A longer run of letters is a sequence or a hash, which won't be seen again.
const max_word_bytes = 100

// No author's name is this long, even once its ligatures are spelled out. It fits a table's key.
const max_author_bytes = 4_000

// These say nothing about a paper's subject, and would crowd out the words that do.
const stop_words = Set.of(
  """
    about after all also an and any are as at be been being between both but by can could do does
    each for from had has have here how however if in into is it its may more most no not of on only
    or other our over such than that the their them then there these they this those through to us
    using via was we were what when where which while who will with would
    """.words()
    .map(word => Text(word))
)

pub type Kind = word | author
pub Kind is Json

// `text` is in its plain spelling (see `spelling`), so the same word always makes the same Feature.
pub data Feature { kind: Kind, text: Text }

// A table's key can't hold a case, so a feature is stored under its kind's name and its text.
pub fn from_key(kind_name: Str, text: Str) -> Feature {
  Feature { kind: Kind.from_name(kind_name) else panic("a key has a kind's name"), text }
}

fn is_part_of_word(c: Char) -> Bool {
  unicode.is_letter(c)
    or unicode.is_digit(c)
    or unicode.category(c) is :nonspacing_mark | :spacing_mark
}

// Normalizing would spell these out, as "TM" for ™ or a space and an accent for ´, and join that
// to the word beside them.
fn is_compound_symbol(c: Char) -> Bool {
  unicode.is_punctuation_or_symbol(c) and unicode.nfkc("{c}").char_count() > 1
}

// Returns the runs of letters and digits, in lower case. Text that's pasted from a PDF has
// ligatures and soft hyphens, which mustn't make a different word.
fn runs(text: Str) -> List<Text> {
  var visible = ""
  for c in text.chars {
    if unicode.is_default_ignorable(c) { continue }
    visible.push_char(if is_compound_symbol(c) { ' ' } else { c })
  }

  plain = unicode.nfkc(unicode.fold_full(unicode.nfkd(visible)))
  unicode
    .split_where(plain, c => not is_part_of_word(c))
    .filter_map(run => if run.is_empty() { none } else { Text(run) })
}

fn is_worth_counting(word: Str) -> Bool {
  word.size <= max_word_bytes
    and word.char_count() > 1
    and not word.char_list().all(c => unicode.is_digit(c))
    and not stop_words.has(word)
}

// Journals number an author's footnotes with these, and the number changes from paper to paper.
fn is_raised_digit(c: Char) -> Bool { c is '⁰' | '¹' | '²' | '³' | '⁴'..='⁹' }

// Returns the spelling under which a word or an author is counted.
pub fn spelling(kind: Kind, text: Str) -> Text {
  match kind {
    :word => runs(text).join(" ")
    :author => runs(unicode.split_where(text, is_raised_digit).join(" ")).join(" ")
  }
}

// Returns the feature that a reader means by `text`, or none if no paper could have it.
pub fn named(kind: Kind, text: Str) -> Feature? {
  plain = spelling(kind, text)
  is_counted = match kind {
    :word => not plain.has(' ') and is_worth_counting(plain)
    :author => 1 <= plain.size <= max_author_bytes
  }

  if is_counted { Feature { kind, text: plain } } else { none }
}

// A word counts once for a paper, however often it's repeated.
pub fn of_paper(title: Str, abstract: Str, authors: [Text]) -> Set<Feature> {
  var found = Set<Feature>()
  for word in runs("{title} {abstract}") {
    if is_worth_counting(word) { found.add(Feature { kind: :word, text: word }) }
  }

  for author in authors {
    if named(:author, author) is some(feature) { found.add(feature) }
  }

  found
}
