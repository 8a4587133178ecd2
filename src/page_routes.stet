// The routes for daily pages. A day runs from midnight to midnight in UTC.
import json { Json }
import time { Date }
import server/http { Request, SignedIn }
import server/verbs { Verbs }
import ./counts { Verdict }
import ./feed
import ./pages { Entry }
import ./posts { Authors, Posts }
import ./readers
import ./scoring { Score }
import ./state { database }

const authors_shown = 5

pub fn add_routes(edit router: http.Router<Text>) {
  router.read("GET /pages/today", show_today)
  router.read("GET /pages/:day", show)
}

data EntryView is Json {
  id: Text,
  title: Text,
  first_authors: Authors,
  posted_by: Text,
  mark: Verdict?,
  score: Score,
}

data PageView is Json {
  day: Date,
  likely: List<EntryView>,
  uncertain: List<EntryView>,
  rest: List<EntryView>,
}

fn views(posts: Posts, entries: [Entry]) -> List<EntryView> {
  entries.map(entry => {
    post = posts.existing(entry.id)
    EntryView {
      id: entry.id,
      title: post.paper.title,
      first_authors: post.paper.authors.first_items(authors_shown),
      posted_by: post.poster_name,
      mark: entry.mark,
      score: entry.score,
    }
  })
}

fn show_today(caller: SignedIn<Text>, request: Request) -> PageView {
  show(caller, request, time.date(Clock.now()))
}

fn show(caller: SignedIn<Text>, request: Request, day: Date) -> PageView {
  database.read(request, state => {
    page = feed.page_for(state, readers.of_caller(caller), day)
    PageView {
      day,
      likely: views(state.posts, page.likely),
      uncertain: views(state.posts, page.uncertain),
      rest: views(state.posts, page.rest),
    }
  })
}
