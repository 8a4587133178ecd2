// Does the same things to the server and to the plain model in src/model.tests, and compares them.
import json
import server/scenarios { TestClient, kill, start, wait }
import ../main { with_server }
import ../model { Model, ModelMark, ModelPost, Term }
import ./replies { counts_in, misplaced, sorting }
import ./requests {
  correct, edit_post, log_in, mark, paper, post, send_post, set_weight, sign_up, undo,
}

with scenarios

type Member = Int where 0 <= it <= 2
type Which = Int where 0 <= it <= 3  // one of the latest posts
type Few = Int where 0 <= it <= 9
type Weight = Int where 0 <= it <= 100

// The server refuses a post with more authors or mentions than these.
type Terms = List<Term> where it.size <= 200
type Mentioned = List<Member> where it.size <= 1_000

type Action =
  | post(Terms, Mentioned)
  | revise(Which, Terms)
  | mark(Member, Which, Bool)
  | undo(Member, Which)
  | correct(Member, Term, Few, Few)
  | withdraw(Member, Term)
  | set_weight(Member, Weight)
  | open(Member, Which)
  | set_required(Which, Bool)
  | replace(Member)
  | next_day
  | crash

type Actions = List<Action> where it.size <= 20

// The server's side of a Model.
data Lab { head: TestClient, members: List<TestClient>, ids: List<Text> = [] }

fn Lab.new() -> Lab {
  Lab { head: log_in("head"), members: List.filled_by(3, i => sign_up("member{i}")) }
}

fn spellings(terms: [Term], kind: Str) -> List<Text> {
  terms.filter(term => term.kind == kind).map(term => Text(term.spelling))
}

fn paper_with(terms: [Term]) -> json.Writer {
  paper("A", spellings(terms, "word").join(" ") + ".", spellings(terms, "author"))
}

fn path_of(term: Term) -> Text { "/filter/{term.kind}/{term.spelling}" }

fn Lab.act(edit self, edit model: Model, action: Action) {
  latest = @ids.size - 1
  match action {
    :post(terms, mentioned) => {
      body = paper_with(terms).put("mentions", mentioned.map(member => "member{member}"))
      @ids.push(send_post(@head, body).text_at("id"))
      mentions = mentioned.map(member => Int(member))
      model.posts.push(ModelPost { terms, day: model.day, mentioned: mentions })
    }
    :revise(which, terms) => {
      expect edit_post(@head, @ids[latest - which], paper_with(terms)).status() == 200
      model.posts[latest - which].terms = terms
    }
    :mark(member, which, is_useful) => {
      verdict = if is_useful { "useful" } else { "unwanted" }
      expect mark(@members[member], @ids[latest - which], verdict) == 204
      model.undo(member, latest - which)
      terms = model.posts[latest - which].terms
      model.marks.push(ModelMark { member, post: latest - which, is_useful, terms })
    }
    :undo(member, which) => {
      expect undo(@members[member], @ids[latest - which]) == 204
      model.undo(member, latest - which)
    }
    :correct(member, term, useful, unwanted) => {
      feature = "{term.kind}/{term.spelling}"
      expect correct(@members[member], feature, useful, unwanted).status() == 200
      model.corrections[(member, term)] = (useful, unwanted)
    }
    :withdraw(member, term) => {
      expect @members[member].delete("{path_of(term)}/correction").status() == 200
      model.corrections.swap_remove((member, term))
    }
    :set_weight(member, percent) => {
      expect set_weight(@members[member], percent) == 204
      model.lab_weights[member] = percent
    }
    :open(member, which) => {
      expect @members[member].post("/posts/{@ids[latest - which]}/open", "").status() == 200
      model.posts[latest - which].opened_by.add(member)
      model.posts[latest - which].opened_since_required.add(member)
    }
    :set_required(which, is_required) => {
      method = if is_required { "PUT" } else { "DELETE" }
      expect @head.call(method, "/posts/{@ids[latest - which]}/required", "").status() == 204
      if is_required {
        model.require_reading(latest - which)
      } else {
        model.posts[latest - which].required_on = none
      }
    }
    :replace(member) => {
      expect @head.delete("/members/member{member}").status() == 204
      wait(1m)
      @members[member] = sign_up("member{member}")
      model.replace_member(member)
    }
    :next_day => {
      wait(24h)
      model.day += 1
    }
    :crash => {
      kill()
      start([])
    }
  }
}

// Writes hundredths as `counts_in` should find them.
fn written(counts: (Int, Int)) -> Text {
  [counts.0, counts.1]
    .map(n => match n % 100 {
      0 => "{n / 100}"
      rest if rest % 10 == 0 => "{n / 100}.{rest / 10}"
      rest => "{n / 100}.{rest.zero_pad(2)}"
    })
    .join(" ")
}

fn Lab.expect_same_check(self, model: Model, member: Int) {
  var counts = List.filled(4, 0), wrong = List<(Text, Int)>()
  for (given, score) in model.checked(member) {
    at = match (given.is_useful, score > 0) {
      (true, true) => 0
      (true, false) => 1
      (false, true) => 2
      (false, false) => 3
    }

    counts[at] += 1
    if at is 1 | 2 { wrong.push((@ids[given.post], score)) }
  }

  report = @members[member].get("/filter/check")
  expect sorting(report) == counts
  expect misplaced(report) == wrong.sorted_by(((_, score)) => -score.abs()).first_items(20)
}

fn Lab.expect_same(self, model: Model, member: Int) {
  @expect_same_check(model, member)
  summary = @members[member].get("/filter")
  expect summary.int_at("lab_weight") == model.lab_weight(member)
  expect counts_in(summary) == written(model.learned(member, none))
  for term in Term.all {
    expect counts_in(@members[member].get(path_of(term))) == written(model.counts(member, term))
  }

  page = @members[member].get("/pages/today")
  var seen = List<Int>()
  for section in ["pinned", "likely", "uncertain", "rest"] {
    for i in 0..page.int_at("{section}.size") {
      at = @ids.find(page.text_at("{section}.{i}.id")) else panic("an unknown post")
      expect model.sections(member, at).has(section)
      expect page.int_at("{section}.{i}.score.points") == model.points(member, at)
      seen.push(at)
    }
  }

  due = List.filled_by(@ids.size, at => at).filter(at => not model.sections(member, at).is_empty())
  expect seen.sorted() == due
}

test "the server agrees with a plain model of the lab" (actions: Actions) {
  set_time_limit(5m)
  with_server(() => {
    var lab = Lab(), model = Model {}
    lab.act(edit model, :post([:graph, :ada], [0]))
    lab.act(edit model, :post([:graph, :yeast, :dr_quark], []))
    lab.act(edit model, :post([:yeast, :quark, :ada], [1]))
    lab.act(edit model, :post([:graph, :quark], []))
    for action in actions {
      lab.act(edit model, action)
      for member in 0..3 { lab.expect_same(model, member) }
    }
  })
}

// Generated actions never make this many marks. An earlier release scaled a larger pool down to 200
// marks, so some of these newcomers join on either side of that size.
test "newcomers agree with the model as the pool grows to hundreds of marks" {
  set_time_limit(2m)
  with_server(() => {
    var lab = Lab(), model = Model {}
    for n in 1..=400 {
      terms = Term.all.filter(term => n % (Int(term) + 2) == 0)
      lab.act(edit model, :post(terms, []))
      lab.act(edit model, :mark(n % 2, 0, n % 7 < 3))
      if n is 1 | 199 | 200 | 201 | 333 | 400 {
        lab.act(edit model, :next_day)
        lab.act(edit model, :replace(2))
        lab.act(edit model, :post(Term.all, []))
        lab.act(edit model, :mark(2, 0, true))
        for member in 0..3 { lab.expect_same(model, member) }
        lab.act(edit model, :set_weight(2, n % 67))
        lab.expect_same(model, 2)
      }
    }
  })
}

// Generated actions seldom make a newcomer with something to weigh, so this starts with one.
test "a newcomer who changes their weight agrees with the model" (
  weight: Weight,
  actions: Actions,
) {
  set_time_limit(5m)
  with_server(() => {
    var lab = Lab(), model = Model {}
    for n in 1..=8 {
      lab.act(edit model, :post(Term.all.filter(term => n % (Int(term) + 2) < 2), [n % 3]))
      lab.act(edit model, :mark(n % 2, 0, n % 3 == 0))
    }

    lab.act(edit model, :replace(2))
    for which in 0..4 { lab.act(edit model, :mark(2, which, which % 2 == 0)) }
    for action in [Action.set_weight(2, weight)] + actions {
      lab.act(edit model, action)
      lab.expect_same(model, 2)
    }
  })
}

// Generated actions seldom edit a marked post, so this starts with marks on two versions of each.
test "marks on posts that have since been edited agree with the model" (actions: Actions) {
  set_time_limit(5m)
  with_server(() => {
    var lab = Lab(), model = Model {}
    for n in 0..4 {
      lab.act(edit model, :post([:graph, :yeast, :ada], []))
      for member in 0..2 { lab.act(edit model, :mark(member, 0, n > member)) }
      lab.act(edit model, :revise(0, [:graph, :quark]))
      lab.act(edit model, :mark(2, 0, n % 2 == 0))
      lab.act(edit model, :revise(0, Term.all.filter(term => (Int(term) + n) % 2 == 0)))
    }

    for action in actions + [Action.replace(0)] {
      for member in 0..3 { lab.expect_same(model, member) }
      lab.act(edit model, action)
    }

    lab.expect_same(model, 0)
  })
}
