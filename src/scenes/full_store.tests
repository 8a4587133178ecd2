// What a full store refuses, and what it lets through. These only simulate the shortage, and the
// scripts in test/ really fill the memory.
import json
import runtime
import server/scenarios { wait }
import ../main { with_server }
import ./requests { edit_post, invite, log_in, mark, paper, post, send_post, sign_up, undo }

with scenarios

// Each route that writes, with a body for it and what a full store answers.
fn writes_when_full(invitation: Str) -> List<(Text, Text, Text, Int)> {
  newcomer = json.object().put("name", "di").put("password", "di password")
  [
    ("POST", "/invitations", "", 507),
    ("POST", "/join", newcomer.put("invitation", invitation).finish(), 507),
    ("POST", "/posts", paper("Yeast").finish(), 507),
    ("PUT", "/posts/:id", paper("Yeast").finish(), 507),
    ("POST", "/posts/:id/open", "", 507),
    ("PUT", "/posts/:id/mark", `{"verdict":"unwanted"}`, 507),
    ("DELETE", "/posts/:id/mark", "", 204),
    ("DELETE", "/posts/:id/required", "", 204),
    ("PUT", "/posts/:id/required", "", 507),
    ("DELETE", "/filter/:kind/:text/correction", "", 200),
    ("PUT", "/filter/:kind/:text/correction", `{"useful":1,"unwanted":0}`, 507),
    ("PUT", "/filter/lab_weight", `{"percent":25}`, 204),
    ("DELETE", "/members/:name", "", 204),
    ("POST", "/login", `{"name":"head","password":"head password"}`, 200),
    ("POST", "/logout", "", 204),
    ("DELETE", "/me", "", 204),
  ]
}

// Leaves out sessions, weights and leavers, since each member has only so many rows for those.
fn unbounded_rows() -> Set<(Text, Text)> {
  bounded = ["kit_member_sessions", "filters.lab_weights", "kit_removed"]
  rows = scenarios.stored_rows().filter(row => not bounded.any(name => row.table.starts_with(name)))
  Set.of(rows.map(row => (row.table, row.key)))
}

test "nobody can add to a full store by any route, and its other writes still work" {
  set_time_limit(2m)
  (name, has_key) = (each("ann", "head"), each(false, true))
  with_server(() => {
    (_, _, writes) = (sign_up("ann"), sign_up("cy"), writes_when_full(invite()))
    expect Set.of(writes.map(write => (write.0, write.1)))
      == Set.of(scenarios.served_routes().filter(route => route.0 != "GET"))

    (member, spare) = (log_in(name), log_in(name))
    id = post(member, "Graph")
    expect mark(member, id, "useful") == 204
    expect log_in("head").put("/posts/{id}/required", "").status() == 204

    runtime.simulate_memory_shortage(true)
    before = unbounded_rows()
    for i, (method, route, body, status) in writes {
      is_forbidden =
        name != "head" and route is "/invitations" | "/posts/:id/required" | "/members/:name"
      path = route.replace(":id", id).replace(":kind/:text", "word/graph").replace(":name", "cy")
      session = if route == "/logout" { spare } else { member }
      caller = if has_key { session.with_header("idempotency-key", "{i}") } else { session }

      reply = caller.call(method, path, body)
      expect unbounded_rows().difference(before).is_empty()

      // A scene's shortage overfills the store, which then takes only a head's weight or login.
      // test/full_head.stet has a member's, in a store that's just full.
      if name != "head" and route == "/filter/lab_weight" { continue }
      expect reply.status() == if is_forbidden { 403 } else { status }
    }
  })
}

test "a full store refuses an addition before it looks anything up, but after it reads the body" {
  with_server(() => {
    (ann, bo) = (sign_up("ann"), sign_up("bo"))
    id = post(bo, "Graphs")
    runtime.simulate_memory_shortage(true)
    expect mark(ann, "other", "useful") == 507
    expect edit_post(ann, id, paper("Yeast")).status() == 507
    expect send_post(ann, paper("Yeast", mentions: ["dee"])).status() == 507
    expect undo(ann, "other") == 404
    expect send_post(ann, paper(" ")).status() == 400
  })
}

test "a repeat of a post gets its first reply, even if the store has filled since" {
  with_server(() => {
    ann = sign_up("ann").with_header("idempotency-key", "k")
    id = post(ann, "Graphs")
    runtime.simulate_memory_shortage(true)
    expect post(ann, "Graphs") == id
  })
}

fn paper_of_words(prefix: Str, count: Size) -> json.Writer {
  paper("A", List.filled_by(count, i => "{prefix}{i}").join(" ") + ".")
}

type WordCount = Int where 0 <= it <= 200

// Cy marks Ann's post before or after it's edited, or Bo's post that has its new words.
data SecretMarks { before_edit: Bool, after_edit: Bool, on_copy: Bool }

// Ann marks a post of her own, and edits it. Its words all begin with `prefix`.
fn edited_post(prefix: Str, sizes: (WordCount, WordCount), secret: SecretMarks) -> Text {
  (ann, cy) = (log_in("ann"), log_in("cy"))
  new_words = paper_of_words("{prefix}new", sizes.1)
  id = send_post(ann, paper_of_words("{prefix}old", sizes.0)).text_at("id")
  copied = send_post(log_in("bo"), copy new_words).text_at("id")
  expect mark(ann, id, "useful") == 204
  if secret.before_edit { expect mark(cy, id, "useful") == 204 }
  expect edit_post(ann, id, new_words).status() == 200
  if secret.after_edit { expect mark(cy, id, "useful") == 204 }
  if secret.on_copy { expect mark(cy, copied, "unwanted") == 204 }
  id
}

test "a full store answers me the same, whatever others have marked" (
  sizes: (WordCount, WordCount),
  secret: SecretMarks,
) {
  set_time_limit(5m)
  with_server(() => {
    (ann, _, _) = (sign_up("ann"), sign_up("bo"), sign_up("cy"))
    no_secret = SecretMarks { before_edit: false, after_edit: false, on_copy: false }
    ids = [edited_post("x", sizes, secret), edited_post("y", sizes, no_secret)]
    wait(1m)
    runtime.simulate_memory_shortage(true)
    [with_secret, without] = ids.map(id => [
      mark(ann, id, "useful"),
      mark(ann, id, "unwanted"),
      edit_post(ann, id, paper("A")).status(),
      undo(ann, id),
      mark(ann, id, "useful"),
    ]) else panic("there are two posts")

    expect with_secret == without and without[3] == 204
  })
}
