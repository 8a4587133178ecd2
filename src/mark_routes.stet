// The routes by which a reader marks posts, and undoes those marks.
import error
import json { Json }
import server/http { Request, Response, SignedIn }
import server/rules
import server/saved_state { Tx }
import server/verbs { Verbs }
import ./counts { Verdict }
import ./readers
import ./reads { PageSize }
import ./room
import ./state { database, State }

pub fn add_routes(edit router: http.Router<Text>) {
  router.write("PUT /posts/:id/mark", mark)
  router.write("DELETE /posts/:id/mark", undo)
  router.read("GET /marks", list)
}

data NewMark is Json { verdict: Verdict }

fn mark(caller: SignedIn<Text>, request: Request, id: Str, new: NewMark) -> Response {
  room.add(request, caller, (state, tx) => save_mark(edit state, tx, id, new.verdict))
}

fn undo(caller: SignedIn<Text>, request: Request, id: Str) -> Response {
  room.write_even_if_full(request, rules.caller(caller), (state, tx) => {
    save_mark(edit state, tx, id, none)
  })
}

fn save_mark(edit state: State, tx: Tx, id: Str, verdict: Verdict?) -> Response {
  _ = error.found(state.posts.get(id))
  state.set_mark(readers.of_change(tx), id, verdict)
  http.empty(204)
}

data Paging is http.Query { from: Text = "", limit: PageSize = 100 }
data MarkView is Json { id: Text, title: Text, verdict: Verdict }
data MarkList is Json { marks: List<MarkView>, next: Text? }

fn list(caller: SignedIn<Text>, request: Request, paging: Paging) -> MarkList {
  database.read(request, state => {
    page = state.filters.marks_page(readers.of_caller(caller), paging.from, paging.limit)
    marks = page.items.map(((id, verdict)) => {
      MarkView { id, title: state.posts.existing(id).paper.title, verdict }
    })

    MarkList { marks, next: page.next }
  })
}
