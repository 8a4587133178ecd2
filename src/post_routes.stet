// The routes for posts.
import error
import json { Json }
import time { Date }
import server/http { Created, Reply, Request, Response, SignedIn, Staff }
import server/jobs
import server/rules
import server/saved_state { Tx }
import server/verbs { Verbs }
import ./counts { Verdict }
import ./filters
import ./heads { head_role }
import ./pins { Pin }
import ./posts { Abstract, Authors, Link, Paper, Post, Title, Version }
import ./readers { Reader }
import ./room
import ./scoring { Score }
import ./state { database, State }

pub fn add_routes(edit router: http.Router<Text>) {
  router.write("POST /posts", create)
  router.read("GET /posts/:id", show)
  router.write("PUT /posts/:id", edit_post)
  router.write("POST /posts/:id/open", open)
  router.write("PUT /posts/:id/required", add_required)
  router.write("DELETE /posts/:id/required", remove_required)
  router.background(
    () => jobs.when_due(database, state => state.posts.sweep_times(), sweep_replaced)
  )
}

type Mentions = List<Text> where it.size <= 1_000

data NewPost is Json {
  title: Title,
  abstract: Abstract,
  authors: Authors,
  link: Link? = none,
  mentions: Mentions = [],  // members' names
}

fn NewPost.paper(self) -> Paper {
  Paper { title: @title, abstract: @abstract, authors: @authors, link: @link }
}

data Posted is Json { id: Text, day: Date }

fn create(caller: SignedIn<Text>, request: Request, new: NewPost) -> Response {
  room.add(request, caller, (state, tx) => Created(save_post(edit state, edit tx, new)).respond())
}

fn save_post(edit state: State, edit tx: Tx, new: NewPost) -> Posted {
  // The post is today's, and mentions everyone that it names.
  claim if succeeds {
    result.day == time.date(tx.now) and state.posts.is_from(result.id, result.day)
  }

  claim if succeeds {
    every name in new.mentions {
      tx.members.any_by_name(name) is some(member)
        and state.pins.mentioned_on(member.id, result.id) == result.day
    }
  }

  claim if succeeds and (old state).adds_up() { state.adds_up() }
  claim if succeeds and (old state).has_valid_pins() { state.has_valid_pins() }

  poster = tx.members.get(tx.user_id) else panic("a signed-in caller is a member")
  (id, day) = (tx.new_id(), time.date(tx.now))
  state.posts.add(id, Post(new.paper(), poster.id, poster.name, day))
  for i, name in new.mentions {
    // A misspelled name is refused, or its owner would silently miss the post.
    member = error.check_field("mentions[{i}]", tx.members.any_by_name(name), "isn't in the lab")
    state.pins.mention(member.id, id, day)
  }

  proof filters.only_marked_versions_matter(state.filters, (old state).posts, state.posts)
  Posted { id, day }
}

pub data PostView is Json {
  id: Text,
  title: Text,
  abstract: Text,
  authors: Authors,
  link: Text?,
  posted_by: Text,
  day: Date,
  pin: Pin?,
  is_opened: Bool,
  mark: Verdict?,
  score: Score,
}

pub fn view(state: State, reader: Reader, id: Str) -> PostView {
  // Any post can be shown, and has this reader's own score and mark.
  claim fails == (state.posts.get(id) is none)
  claim if succeeds and state.posts.get(id) is some(shown) {
    result.score == state.filters.score(reader, shown.features)
      and result.mark == state.filters.mark(reader, id)
  }

  post = error.found(state.posts.get(id))
  Paper { title, abstract, authors, link } = post.paper
  PostView {
    id,
    title,
    abstract,
    authors,
    link,
    posted_by: post.poster_name,
    day: post.day,
    pin: state.pins.pin(reader, id),
    is_opened: state.pins.is_opened(reader, id),
    mark: state.filters.mark(reader, id),
    score: state.filters.score(reader, post.features),
  }
}

// This doesn't count as opening the post, since a client may fetch what its reader never sees.
fn show(caller: SignedIn<Text>, request: Request, id: Str) -> PostView {
  database.read(request, state => view(state, readers.of_caller(caller), id))
}

// Mentions can't be changed. Like any field that a Paper doesn't have, they get 400.
fn edit_post(caller: SignedIn<Text>, request: Request, id: Str, paper: Paper) -> Response {
  room.add(request, caller, (state, tx) => {
    save_edit(edit state, tx, id, paper)
    http.json_of(200, view(state, readers.of_change(tx), id))
  })
}

fn save_edit(edit state: State, tx: Tx, id: Str, paper: Paper) {
  // No mark, count, pin or opening changes.
  claim identical(state, State { ..old state, posts: state.posts })
  claim if (old state).adds_up() { state.adds_up() }
  claim if (old state).has_valid_pins() { state.has_valid_pins() }

  state.posts.revise(tx.user_id, id, paper, tx.now)
  proof filters.only_marked_versions_matter(state.filters, (old state).posts, state.posts)
}

fn sweep_replaced(edit state: State, edit _tx: Tx, replaced: (Text, Version)) {
  state.sweep_replaced(replaced.0, replaced.1)
}

fn open(caller: SignedIn<Text>, request: Request, id: Str) -> Response {
  room.add(request, caller, (state, tx) => {
    reader = readers.of_change(tx)
    _ = error.found(state.posts.get(id))
    state.pins.open(reader, id)
    http.json_of(200, view(state, reader, id))
  })
}

fn add_required(head: Staff<Text>, request: Request, id: Str) -> Response {
  room.add(request, head, (state, tx) => {
    _ = error.found(state.posts.get(id))
    state.pins.add_required(id, tx.now)
    http.empty(204)
  })
}

fn remove_required(head: Staff<Text>, request: Request, id: Str) -> Response {
  room.write_even_if_full(request, rules.staff(head), (state, tx) => {
    // The proof that only a head does this can't see a role through `rules.staff`.
    if tx.role < head_role { fail error.forbidden() }
    _ = error.found(state.posts.get(id))
    state.pins.remove_required(id)
    http.empty(204)
  })
}
