// These tests run the real server on a simulated network, disk and clock, which starts on
// 2027-03-01.
import json
import runtime
import server/access_test { Customer }
import server/request_search
import server/scenarios { TestClient, anonymous, checkpoint, kill, start, wait }
import server/two_worlds
import ./model { Model, ModelMark, ModelPost, Term }
import ./scenes/replies { counts_in, misplaced, sorting }
import ./scenes/requests {
  appoint, correct, edit_post, invite, log_in, mark, paper, post, send_post, set_weight, sign_up,
  undo,
}

with scenarios

// Starts a new lab, whose only member is its head.
pub fn with_server(head: Str = "head", scene: fn()) {
  scenarios.run(main, settings: ["HEAD_NAME={head}", "HEAD_PASSWORD={head} password"], scene)
}

test "a lab that everyone has left still restarts, and a new head finds its posts" {
  with_server(() => {
    head = log_in("head")
    id = post(head, "Graphs")
    expect head.delete("/me").status() == 204

    since = checkpoint()
    kill()
    start([])
    expect anonymous().get("/healthz").status() == 200 and since.was_logged("has no members")

    // The old password doesn't bring back a head who has left.
    expect anonymous().post("/login", `{"name":"head","password":"head password"}`).status() == 401
    expect appoint("next").get("/posts/{id}").text_at("title") == "Graphs"
  })
}

test "a new lab doesn't start without a head" {
  scenarios.run(main, autostart: false, () => {
    refusal = scenarios.run_command("")
    expect refusal.exit_code == 1 and refusal.stderr.contains("set HEAD_NAME and HEAD_PASSWORD")
  })
}

test "nobody else can tell that Ann has marked, opened, corrected or weighted anything" {
  set_time_limit(5m)
  secret = each("mark", "open", "correct", "weigh")
  two_worlds.run(with_server, worlds => {
    (ann, bo) = (sign_up("ann"), sign_up("bo"))
    id = post(bo, "Graphs", mentions: ["ann", "bo"])

    // Bo has rows of his own beside hers, and a mention that's carried over to the next day.
    expect mark(bo, id, "useful") == 204
    expect correct(bo, "author/ada", 1, 3).status() == 200
    worlds.also_get([
      "/filter/word/graphs", "/filter/word", "/pages/2027-03-01", "/pages/2027-03-02",
      "/pages/today?lab_weight=50", "/filter/check",
    ])
    _ = worlds.secretly(
      owner: ann,
      outsiders: [bo, log_in("head"), anonymous()],
      () => match secret {
        "mark" => ann.put("/posts/{id}/mark", `{"verdict":"unwanted"}`)
        "open" => ann.post("/posts/{id}/open", "")
        "weigh" => ann.put("/filter/lab_weight", `{"percent":25}`)
        else => correct(ann, "word/graphs", 2, 1)
      },
    )
  })
}

test "editing a post doesn't tell its poster that Ann has marked it" {
  set_time_limit(5m)
  two_worlds.run(with_server, worlds => {
    (ann, bo) = (sign_up("ann"), sign_up("bo"))
    id = post(bo, "Graphs")
    expect mark(bo, id, "useful") == 204
    worlds.also_get(["/filter/word", "/filter/check"])
    _ = worlds.secretly(
      owner: ann,
      outsiders: [bo],
      () => ann.put("/posts/{id}/mark", `{"verdict":"unwanted"}`),
    )

    expect edit_post(bo, id, paper("Yeast")).status() == 200
  })
}

// Each route that writes, with a body for it and what a full store answers.
fn writes_when_full(invitation: Str) -> List<(Text, Text, Text, Int)> {
  newcomer = json.object().put("name", "di").put("password", "di password")
  [
    ("POST", "/invitations", "", 507),
    ("POST", "/join", newcomer.put("invitation", invitation).finish(), 507),
    ("POST", "/posts", paper("Yeast").finish(), 507),
    ("PUT", "/posts/:id", paper("Yeast").finish(), 507),
    ("POST", "/posts/:id/open", "", 507),
    ("PUT", "/posts/:id/mark", `{"verdict":"unwanted"}`, 507),
    ("DELETE", "/posts/:id/mark", "", 204),
    ("DELETE", "/posts/:id/required", "", 204),
    ("PUT", "/posts/:id/required", "", 507),
    ("DELETE", "/filter/:kind/:text/correction", "", 200),
    ("PUT", "/filter/:kind/:text/correction", `{"useful":1,"unwanted":0}`, 507),
    ("PUT", "/filter/lab_weight", `{"percent":25}`, 204),
    ("DELETE", "/members/:name", "", 204),
    ("POST", "/login", `{"name":"head","password":"head password"}`, 200),
    ("POST", "/logout", "", 204),
    ("DELETE", "/me", "", 204),
  ]
}

// Leaves out sessions, weights and leavers, since each member has only so many rows for those.
fn unbounded_rows() -> Set<(Text, Text)> {
  bounded = ["kit_member_sessions", "filters.lab_weights", "kit_removed"]
  rows = scenarios.stored_rows().filter(row => not bounded.any(name => row.table.starts_with(name)))
  Set.of(rows.map(row => (row.table, row.key)))
}

test "nobody can add to a full store by any route, and its other writes still work" {
  set_time_limit(2m)
  (name, has_key) = (each("ann", "head"), each(false, true))
  with_server(() => {
    (_, _, writes) = (sign_up("ann"), sign_up("cy"), writes_when_full(invite()))
    expect Set.of(writes.map(write => (write.0, write.1)))
      == Set.of(scenarios.served_routes().filter(route => route.0 != "GET"))

    (member, spare) = (log_in(name), log_in(name))
    id = post(member, "Graph")
    expect mark(member, id, "useful") == 204
    expect log_in("head").put("/posts/{id}/required", "").status() == 204

    runtime.simulate_memory_shortage(true)
    before = unbounded_rows()
    for i, (method, route, body, status) in writes {
      is_forbidden =
        name != "head" and route is "/invitations" | "/posts/:id/required" | "/members/:name"
      path = route.replace(":id", id).replace(":kind/:text", "word/graph").replace(":name", "cy")
      session = if route == "/logout" { spare } else { member }
      caller = if has_key { session.with_header("idempotency-key", "{i}") } else { session }

      reply = caller.call(method, path, body)
      expect unbounded_rows().difference(before).is_empty()

      // A scene's shortage overfills the store, which then takes only a head's weight or login.
      // test/full_head.stet has a member's, in a store that's just full.
      if name != "head" and route == "/filter/lab_weight" { continue }
      expect reply.status() == if is_forbidden { 403 } else { status }
    }
  })
}

test "a repeat of a post gets its first reply, even if the store has filled since" {
  with_server(() => {
    ann = sign_up("ann").with_header("idempotency-key", "k")
    id = post(ann, "Graphs")
    runtime.simulate_memory_shortage(true)
    expect post(ann, "Graphs") == id
  })
}

fn paper_of_words(prefix: Str, count: Size) -> json.Writer {
  paper("A", List.filled_by(count, i => "{prefix}{i}").join(" ") + ".")
}

type WordCount = Int where 0 <= it <= 200

// Cy marks Ann's post before or after it's edited, or Bo's post that has its new words.
data SecretMarks { before_edit: Bool, after_edit: Bool, on_copy: Bool }

// Ann marks a post of her own, and edits it. Its words all begin with `prefix`.
fn edited_post(prefix: Str, sizes: (WordCount, WordCount), secret: SecretMarks) -> Text {
  (ann, cy) = (log_in("ann"), log_in("cy"))
  new_words = paper_of_words("{prefix}new", sizes.1)
  id = send_post(ann, paper_of_words("{prefix}old", sizes.0)).text_at("id")
  copied = send_post(log_in("bo"), copy new_words).text_at("id")
  expect mark(ann, id, "useful") == 204
  if secret.before_edit { expect mark(cy, id, "useful") == 204 }
  expect edit_post(ann, id, new_words).status() == 200
  if secret.after_edit { expect mark(cy, id, "useful") == 204 }
  if secret.on_copy { expect mark(cy, copied, "unwanted") == 204 }
  id
}

test "a full store answers me the same, whatever others have marked" (
  sizes: (WordCount, WordCount),
  secret: SecretMarks,
) {
  set_time_limit(5m)
  with_server(() => {
    (ann, _, _) = (sign_up("ann"), sign_up("bo"), sign_up("cy"))
    no_secret = SecretMarks { before_edit: false, after_edit: false, on_copy: false }
    ids = [edited_post("x", sizes, secret), edited_post("y", sizes, no_secret)]
    wait(1m)
    runtime.simulate_memory_shortage(true)
    [with_secret, without] = ids.map(id => [
      mark(ann, id, "useful"),
      mark(ann, id, "unwanted"),
      edit_post(ann, id, paper("A")).status(),
      undo(ann, id),
      mark(ann, id, "useful"),
    ]) else panic("there are two posts")

    expect with_secret == without and without[3] == 204
  })
}

type Member = Int where 0 <= it <= 2
type Which = Int where 0 <= it <= 3  // one of the latest posts
type Few = Int where 0 <= it <= 9
type Weight = Int where 0 <= it <= 100

// The server refuses a post with more authors or mentions than these.
type Terms = List<Term> where it.size <= 200
type Mentioned = List<Member> where it.size <= 1_000

type Action =
  | post(Terms, Mentioned)
  | revise(Which, Terms)
  | mark(Member, Which, Bool)
  | undo(Member, Which)
  | correct(Member, Term, Few, Few)
  | withdraw(Member, Term)
  | set_weight(Member, Weight)
  | open(Member, Which)
  | set_required(Which, Bool)
  | replace(Member)
  | next_day
  | crash

type Actions = List<Action> where it.size <= 20

// The server's side of a Model.
data Lab { head: TestClient, members: List<TestClient>, ids: List<Text> = [] }

fn Lab.new() -> Lab {
  Lab { head: log_in("head"), members: List.filled_by(3, i => sign_up("member{i}")) }
}

fn spellings(terms: [Term], kind: Str) -> List<Text> {
  terms.filter(term => term.kind == kind).map(term => Text(term.spelling))
}

fn paper_with(terms: [Term]) -> json.Writer {
  paper("A", spellings(terms, "word").join(" ") + ".", spellings(terms, "author"))
}

fn path_of(term: Term) -> Text { "/filter/{term.kind}/{term.spelling}" }

fn Lab.act(edit self, edit model: Model, action: Action) {
  latest = @ids.size - 1
  match action {
    :post(terms, mentioned) => {
      body = paper_with(terms).put("mentions", mentioned.map(member => "member{member}"))
      @ids.push(send_post(@head, body).text_at("id"))
      mentions = mentioned.map(member => Int(member))
      model.posts.push(ModelPost { terms, day: model.day, mentioned: mentions })
    }
    :revise(which, terms) => {
      expect edit_post(@head, @ids[latest - which], paper_with(terms)).status() == 200
      model.posts[latest - which].terms = terms
    }
    :mark(member, which, is_useful) => {
      verdict = if is_useful { "useful" } else { "unwanted" }
      expect mark(@members[member], @ids[latest - which], verdict) == 204
      model.undo(member, latest - which)
      terms = model.posts[latest - which].terms
      model.marks.push(ModelMark { member, post: latest - which, is_useful, terms })
    }
    :undo(member, which) => {
      expect undo(@members[member], @ids[latest - which]) == 204
      model.undo(member, latest - which)
    }
    :correct(member, term, useful, unwanted) => {
      feature = "{term.kind}/{term.spelling}"
      expect correct(@members[member], feature, useful, unwanted).status() == 200
      model.corrections[(member, term)] = (useful, unwanted)
    }
    :withdraw(member, term) => {
      expect @members[member].delete("{path_of(term)}/correction").status() == 200
      model.corrections.swap_remove((member, term))
    }
    :set_weight(member, percent) => {
      expect set_weight(@members[member], percent) == 204
      model.lab_weights[member] = percent
    }
    :open(member, which) => {
      expect @members[member].post("/posts/{@ids[latest - which]}/open", "").status() == 200
      model.posts[latest - which].opened_by.add(member)
      model.posts[latest - which].opened_since_required.add(member)
    }
    :set_required(which, is_required) => {
      method = if is_required { "PUT" } else { "DELETE" }
      expect @head.call(method, "/posts/{@ids[latest - which]}/required", "").status() == 204
      if is_required {
        model.require_reading(latest - which)
      } else {
        model.posts[latest - which].required_on = none
      }
    }
    :replace(member) => {
      expect @head.delete("/members/member{member}").status() == 204
      wait(1m)
      @members[member] = sign_up("member{member}")
      model.replace_member(member)
    }
    :next_day => {
      wait(24h)
      model.day += 1
    }
    :crash => {
      kill()
      start([])
    }
  }
}

// Writes hundredths as `counts_in` should find them.
fn written(counts: (Int, Int)) -> Text {
  [counts.0, counts.1]
    .map(n => match n % 100 {
      0 => "{n / 100}"
      rest if rest % 10 == 0 => "{n / 100}.{rest / 10}"
      rest => "{n / 100}.{rest.zero_pad(2)}"
    })
    .join(" ")
}

fn Lab.expect_same_check(self, model: Model, member: Int) {
  var counts = List.filled(4, 0), wrong = List<(Text, Int)>()
  for (given, score) in model.checked(member) {
    at = match (given.is_useful, score > 0) {
      (true, true) => 0
      (true, false) => 1
      (false, true) => 2
      (false, false) => 3
    }

    counts[at] += 1
    if at is 1 | 2 { wrong.push((@ids[given.post], score)) }
  }

  report = @members[member].get("/filter/check")
  expect sorting(report) == counts
  expect misplaced(report) == wrong.sorted_by(((_, score)) => -score.abs()).first_items(20)
}

fn Lab.expect_same(self, model: Model, member: Int) {
  @expect_same_check(model, member)
  summary = @members[member].get("/filter")
  expect summary.int_at("lab_weight") == model.lab_weight(member)
  expect counts_in(summary) == written(model.learned(member, none))
  for term in Term.all {
    expect counts_in(@members[member].get(path_of(term))) == written(model.counts(member, term))
  }

  page = @members[member].get("/pages/today")
  var seen = List<Int>()
  for section in ["pinned", "likely", "uncertain", "rest"] {
    for i in 0..page.int_at("{section}.size") {
      at = @ids.find(page.text_at("{section}.{i}.id")) else panic("an unknown post")
      expect model.sections(member, at).has(section)
      expect page.int_at("{section}.{i}.score.points") == model.points(member, at)
      seen.push(at)
    }
  }

  due = List.filled_by(@ids.size, at => at).filter(at => not model.sections(member, at).is_empty())
  expect seen.sorted() == due
}

test "the server agrees with a plain model of the lab" (actions: Actions) {
  set_time_limit(5m)
  with_server(() => {
    var lab = Lab(), model = Model {}
    lab.act(edit model, :post([:graph, :ada], [0]))
    lab.act(edit model, :post([:graph, :yeast, :dr_quark], []))
    lab.act(edit model, :post([:yeast, :quark, :ada], [1]))
    lab.act(edit model, :post([:graph, :quark], []))
    for action in actions {
      lab.act(edit model, action)
      for member in 0..3 { lab.expect_same(model, member) }
    }
  })
}

// Generated actions never make this many marks.
test "newcomers agree with the model as the pool grows past 200 marks" {
  set_time_limit(2m)
  with_server(() => {
    var lab = Lab(), model = Model {}
    for n in 1..=400 {
      terms = Term.all.filter(term => n % (Int(term) + 2) == 0)
      lab.act(edit model, :post(terms, []))
      lab.act(edit model, :mark(n % 2, 0, n % 7 < 3))
      if n is 1 | 199 | 200 | 201 | 333 | 400 {
        lab.act(edit model, :next_day)
        lab.act(edit model, :replace(2))
        lab.act(edit model, :post(Term.all, []))
        lab.act(edit model, :mark(2, 0, true))
        for member in 0..3 { lab.expect_same(model, member) }
        lab.act(edit model, :set_weight(2, n % 67))
        lab.expect_same(model, 2)
      }
    }
  })
}

// Generated actions seldom make a newcomer with something to weigh, so this starts with one.
test "a newcomer who changes their weight agrees with the model" (
  weight: Weight,
  actions: Actions,
) {
  set_time_limit(5m)
  with_server(() => {
    var lab = Lab(), model = Model {}
    for n in 1..=8 {
      lab.act(edit model, :post(Term.all.filter(term => n % (Int(term) + 2) < 2), [n % 3]))
      lab.act(edit model, :mark(n % 2, 0, n % 3 == 0))
    }

    lab.act(edit model, :replace(2))
    for which in 0..4 { lab.act(edit model, :mark(2, which, which % 2 == 0)) }
    for action in [Action.set_weight(2, weight)] + actions {
      lab.act(edit model, action)
      lab.expect_same(model, 2)
    }
  })
}

// Generated actions seldom edit a marked post, so this starts with marks on two versions of each.
test "marks on posts that have since been edited agree with the model" (actions: Actions) {
  set_time_limit(5m)
  with_server(() => {
    var lab = Lab(), model = Model {}
    for n in 0..4 {
      lab.act(edit model, :post([:graph, :yeast, :ada], []))
      for member in 0..2 { lab.act(edit model, :mark(member, 0, n > member)) }
      lab.act(edit model, :revise(0, [:graph, :quark]))
      lab.act(edit model, :mark(2, 0, n % 2 == 0))
      lab.act(edit model, :revise(0, Term.all.filter(term => (Int(term) + n) % 2 == 0)))
    }

    for action in actions + [Action.replace(0)] {
      for member in 0..3 { lab.expect_same(model, member) }
      lab.act(edit model, action)
    }

    lab.expect_same(model, 0)
  })
}

// The lab shares its posts, so each member is a customer only for their own marks and counts.
fn set_up_customer(name: Str) -> Customer {
  (member, head) = (sign_up(name), log_in("head"))
  id = post(member, "Graphs", ["Ada"], mentions: [name])
  expect mark(member, id, "useful") == 204
  expect correct(member, "word/graphs", 2, 1).status() == 200
  expect head.put("/posts/{id}/required", "").status() == 204
  Customer {
    people: [member],
    staff: [head],
    staff_only: ["POST /invitations", "/posts/:id/required", "DELETE /members/:name"],
  }
}

test "each route refuses strangers, and the head's refuse other members" {
  set_time_limit(5m)
  access_test.run(with_server, set_up_customer, [:shared("/*")])
}

test "no sequence of requests breaks a rule, panics or gets a 500" (seed: request_search.Seed) {
  request_search.run(with_server, seed, set_up_customer)
}
