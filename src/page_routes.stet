// The routes for daily pages. A day runs from midnight to midnight in UTC.
import json { Json }
import time { Date }
import server/http { Request, Response, SignedIn }
import server/verbs { Verbs }
import ./counts { Verdict }
import ./feed
import ./pages { Entry }
import ./pins { Pin }
import ./posts { Authors }
import ./readers { Reader }
import ./reads { Trial, long_read }
import ./scoring { Score }
import ./state { database, State }

const authors_shown = 5

pub fn add_routes(edit router: http.Router<Text>) {
  router.with(long_read, group => {
    group.read("GET /pages/today", show_today)
    group.read("GET /pages/:day", show)
  })
}

data EntryView is Json {
  id: Text,
  title: Text,
  first_authors: Authors,
  posted_by: Text,
  day: Date,
  pin: Pin?,
  is_opened: Bool,
  mark: Verdict?,
  score: Score,
}

data PageView is Json {
  day: Date,
  pinned: List<EntryView>,
  likely: List<EntryView>,
  uncertain: List<EntryView>,
  rest: List<EntryView>,
}

// The section has these entries, in this order, each under its own post's title.
spec fn shows(section: [EntryView], entries: [Entry], state: State) -> Bool {
  section.size == entries.size and every i, shown in section {
    Entry { id: shown.id, score: shown.score, mark: shown.mark, pin: shown.pin } == entries[i]
      and state.posts.get(shown.id)?.paper.title == shown.title
  }
}

fn views(state: State, reader: Reader, entries: [Entry]) -> List<EntryView> {
  claim shows(result, entries, state)

  entries.map(entry => {
    post = state.posts.existing(entry.id)
    EntryView {
      id: entry.id,
      title: post.paper.title,
      first_authors: post.paper.authors.first_items(authors_shown),
      posted_by: post.poster_name,
      day: post.day,
      pin: entry.pin,
      is_opened: state.pins.is_opened(reader, entry.id),
      mark: entry.mark,
      score: entry.score,
    }
  })
}

fn show_today(caller: SignedIn<Text>, request: Request, trial: Trial) -> Response {
  show(caller, request, time.date(Clock.now()), trial)
}

fn show(caller: SignedIn<Text>, request: Request, day: Date, trial: Trial) -> Response {
  // Outside the read, writing the JSON for a long backlog of mentions would pass the CPU limit.
  database.read(request, state => {
    reader = readers.of_caller(caller)
    http.json_of(200, page_view(state.trying(reader, trial.lab_weight), reader, day))
  })
}

fn page_view(state: State, reader: Reader, day: Date) -> PageView {
  // The reply has the page that `page_for`'s claims describe.
  spec expected = feed.page_for(state, reader, day)
  claim shows(result.pinned, expected.pinned, state)
    and shows(result.likely, expected.likely, state)
    and shows(result.uncertain, expected.uncertain, state)
    and shows(result.rest, expected.rest, state)

  page = feed.page_for(state, reader, day)
  PageView {
    day,
    pinned: views(state, reader, page.pinned),
    likely: views(state, reader, page.likely),
    uncertain: views(state, reader, page.uncertain),
    rest: views(state, reader, page.rest),
  }
}
