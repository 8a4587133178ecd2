// A slow, plain lab to compare the server with. It keeps only what people did, recounts from that
// whenever it's asked, and calls none of the server's code. Members and posts are numbered from 0.

// The words and authors that a post can have. One author is spelled like a word.
pub table Term | kind: Str | spelling: Str {
  graph        | "word"    | "graph"
  yeast        | "word"    | "yeast"
  quark        | "word"    | "quark"
  ada          | "author"  | "ada"
  dr_quark     | "author"  | "quark"
}

pub data ModelPost {
  terms: List<Term>,
  day: Int,
  mentioned: List<Int>,
  required_on: Int? = none,
  opened_by: Set<Int> = Set(),
  opened_since_required: Set<Int> = Set(),
}

// A mark has its own copy of the terms that its post had when it was made.
pub data ModelMark { member: Int, post: Int, is_useful: Bool, terms: List<Term> }

pub data Model {
  day: Int = 0,
  posts: List<ModelPost> = [],
  marks: List<ModelMark> = [],
  marks_on_joining: Map<Int, List<ModelMark>> = Map(),
  corrections: Map<(Int, Term), (Int, Int)> = Map(),
  lab_weights: Map<Int, Int> = Map(),
}

pub fn Model.undo(edit self, member: Int, post: Int) {
  @marks.retain(mark => mark.member != member or mark.post != post)
}

pub fn Model.require_reading(edit self, post: Int) {
  if @posts[post].required_on is none {
    @posts[post].required_on = @day
    @posts[post].opened_since_required = Set()
  }
}

// The member leaves, and a newcomer takes their number.
pub fn Model.replace_member(edit self, member: Int) {
  @marks.retain(mark => mark.member != member)
  @marks_on_joining[member] = @marks
  @corrections.retain((key, _) => key.0 != member)
  @lab_weights.swap_remove(member)
  for edit post in @posts {
    post.mentioned.retain(other => other != member)
    post.opened_by.swap_remove(member)
    post.opened_since_required.swap_remove(member)
  }
}

// Counts the useful and the unwanted marks that have the term, or with none, all of them.
fn split(marks: [ModelMark], term: Term?) -> (Int, Int) {
  counted = marks.filter(mark => if term is some(wanted) { mark.terms.has(wanted) } else { true })

  (counted.count(mark => mark.is_useful), counted.count(mark => not mark.is_useful))
}

pub fn Model.lab_weight(self, member: Int) -> Int { @lab_weights.get(member) else 100 }

// The member's own marks, plus their percentage of what they started from. It's in hundredths.
pub fn Model.learned(self, member: Int, term: Term?) -> (Int, Int) {
  pool = @marks_on_joining.get(member) else []
  (lab_useful, lab_unwanted) = split(pool, term)
  (useful, unwanted) = split(@marks.filter(mark => mark.member == member), term)
  percent = @lab_weight(member)
  (100 * useful + percent * lab_useful, 100 * unwanted + percent * lab_unwanted)
}

pub fn Model.counts(self, member: Int, term: Term) -> (Int, Int) {
  (useful, unwanted) = @corrections.get((member, term)) else return @learned(member, term)
  (100 * useful, 100 * unwanted)
}

// The formula in README.md.
pub fn Model.points(self, member: Int, post: Int) -> Int {
  (useful, unwanted) = @learned(member, none)
  (big_u, big_w) = (F64(useful) / 100.0 + 1.0, F64(unwanted) / 100.0 + 1.0)
  var ratios: List<F64> = [big_u / big_w]
  for term in Term.all.filter(term => @posts[post].terms.has(term)) {
    seen = @counts(member, term)
    (u, w) = (F64(seen.0) / 100.0, F64(seen.1) / 100.0)
    ratios.push((u * (big_u + big_w) / big_u + 2.0) / (w * (big_u + big_w) / big_w + 2.0))
  }

  ratios.sum(ratio => (100.0 * ratio.ln()).round().to_int() else panic("not a number"))
}

// Returns the sections of today's page that may have the post, which is none if it isn't there.
pub fn Model.sections(self, member: Int, at: Int) -> List<Text> {
  post = @posts[at]
  is_new = post.day == @day
  if post.mentioned.has(member) and (is_new or not post.opened_by.has(member)) { return ["pinned"] }
  if post.required_on is some(day) {
    if is_new or day == @day or not post.opened_since_required.has(member) { return ["pinned"] }
  }

  if not is_new { return [] }
  if @marks.first_where(mark => mark.member == member and mark.post == at) is some(mark) {
    return if mark.is_useful { ["likely"] } else { ["rest"] }
  }

  if @points(member, at) > 0 { ["likely", "uncertain"] } else { ["rest", "uncertain"] }
}

// Returns the member's marks, latest post first, each with what its post scores once it's undone.
pub fn Model.checked(self, member: Int) -> List<(ModelMark, Int)> {
  own = @marks.filter(mark => mark.member == member).sorted_by(mark => -mark.post)
  own.map(mark => {
    var undone = copy self
    undone.undo(member, mark.post)  // allow(lost-edit): the copy is only scored
    (mark, undone.points(member, mark.post))
  })
}
