// The routes for posts.
import error
import json { Json }
import time { Date }
import server/http { Created, Reply, Request, Response, SignedIn }
import server/verbs { Verbs }
import ./counts { Verdict }
import ./posts { Abstract, Authors, Link, Paper, Post, Title }
import ./readers
import ./scoring { Score }
import ./state { database }

pub fn add_routes(edit router: http.Router<Text>) {
  router.write("POST /posts", create)
  router.read("GET /posts/:id", show)
}

data NewPost is Json { title: Title, abstract: Abstract, authors: Authors, link: Link? = none }
data Posted is Json { id: Text, day: Date }

fn create(caller: SignedIn<Text>, request: Request, new: NewPost) -> Response {
  paper = Paper { title: new.title, abstract: new.abstract, authors: new.authors, link: new.link }
  database.write(request, caller, (state, tx) => {
    poster = tx.members.get(tx.user_id) else panic("a signed-in caller is a member")
    (id, day) = (tx.new_id(), time.date(tx.now))
    state.posts.add(id, Post(paper, poster.id, poster.name, day))
    Created(Posted { id, day }).respond()
  })
}

data PostView is Json {
  id: Text,
  title: Text,
  abstract: Text,
  authors: Authors,
  link: Text?,
  posted_by: Text,
  day: Date,
  mark: Verdict?,
  score: Score,
}

fn show(caller: SignedIn<Text>, request: Request, id: Str) -> PostView {
  database.read(request, state => {
    post = error.found(state.posts.get(id))
    Paper { title, abstract, authors, link } = post.paper
    reader = readers.of_caller(caller)
    PostView {
      id,
      title,
      abstract,
      authors,
      link,
      posted_by: post.poster_name,
      day: post.day,
      mark: state.filters.mark(reader, id),
      score: state.filters.score(reader, post.features),
    }
  })
}
