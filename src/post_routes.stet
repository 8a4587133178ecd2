// The routes for posts.
import json { Json }
import time { Date }
import server/http { Created, Reply, Request, Response, SignedIn }
import server/verbs { Verbs }
import ./posts { Abstract, Authors, Link, Paper, Post, Title }
import ./state { database }

pub fn add_routes(edit router: http.Router<Text>) { router.write("POST /posts", create) }

data NewPost is Json { title: Title, abstract: Abstract, authors: Authors, link: Link? = none }
data Posted is Json { id: Text, day: Date }

fn create(caller: SignedIn<Text>, request: Request, new: NewPost) -> Response {
  paper = Paper { title: new.title, abstract: new.abstract, authors: new.authors, link: new.link }
  database.write(request, caller, (state, tx) => {
    poster = tx.members.get(tx.user_id) else panic("a signed-in caller is a member")
    (id, day) = (tx.new_id(), time.date(tx.now))
    state.posts.add(id, Post { paper, poster_id: poster.id, poster_name: poster.name, day })
    Created(Posted { id, day }).respond()
  })
}
