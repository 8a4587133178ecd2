// A reader's page for a day. It's worked out when it's asked for, and reading it saves nothing.
import time { Date }
import ./pages { Entry, Page }
import ./readers { Reader }
import ./state { State }

pub fn page_for(state: State, reader: Reader, day: Date) -> Page {
  var ids = state.pins.due_on(reader, day)
  ids.extend(state.posts.ids_on(day))
  entries = ids.keys().sorted().map(id => {
    post = state.posts.existing(id)
    Entry {
      id,
      score: state.filters.score(reader, post.features),
      mark: state.filters.mark(reader, id),
      pin: state.pins.pin(reader, id),
    }
  })

  pages.arrange(entries)
}
