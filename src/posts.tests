import ./samples { tx_for }

fn post_by(poster: Str, day_of_month: Int = 1) -> Post {
  paper = Paper { title: "Graphs", abstract: "On graphs.", authors: [] }
  Post(paper, poster, poster, Date.of(2027, 3, day_of_month) else panic("no such day"))
}

// Returns whether the rules let `user_id` make this edit, when Ann has posted "first".
fn is_allowed(user_id: Str, make_edit: fn(edit Posts)) -> Bool {
  var before = Posts {}
  before.by_id.insert("first", post_by("ann"))
  var after = copy before, tx = tx_for(user_id)
  make_edit(edit after)
  tx.skip_proof()  // This may break a rule on purpose.
  after.guard_rules(before, edit tx)
  tx.broken_rule is none
}

test "only its poster changes a post" {
  paper = Paper { title: "Yeast", abstract: "On yeast.", authors: [] }
  expect is_allowed("ann", posts => posts.revise("ann", "first", paper, Moment.epoch()))
  expect not is_allowed("bo", posts => posts.revise("ann", "first", paper, Moment.epoch()))
  expect not is_allowed("bo", posts => posts.by_id.put("first", post_by("bo")))
}

test "a post stays, with its poster and its day" {
  renamed = Post { ..post_by("ann"), poster_name: "bo" }
  expect not is_allowed("ann", posts => posts.by_id.put("first", renamed))
  expect not is_allowed("ann", posts => posts.by_id.remove("first"))
  expect not is_allowed("ann", posts => posts.by_id.put("first", post_by("ann", 2)))
}

test "nobody posts in another's name" {
  expect is_allowed("bo", posts => posts.by_id.insert("second", post_by("bo")))
  expect not is_allowed("bo", posts => posts.by_id.insert("second", post_by("ann")))
}

test "a member posts at most 500 a day, and the lab 2,000" {
  var posts = Posts {}
  for poster in ["ann", "bo", "cy", "di"] {
    for i in 0..500 { posts.add("{poster}{i}", post_by(poster)) }
    expect posts.add("extra", post_by(poster)) fails error.Error { status: 409, .. }
  }

  expect posts.add("extra", post_by("ed")) fails error.Error { status: 409, .. }
  posts.add("tomorrow", post_by("ann", 2))
}
