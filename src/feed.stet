// A reader's page for a day. It's worked out when it's asked for, and reading it saves nothing.
import time { Date }
import ./pages { Entry, Page }
import ./readers { Reader }
import ./state { State }

// The entry has this reader's own score, mark and pin for its post.
pub spec fn is_for(entry: Entry, state: State, reader: Reader) -> Bool {
  state.posts.get(entry.id) is some(post)
    and entry.score == state.filters.score(reader, post.features)
    and entry.mark == state.filters.mark(reader, entry.id)
    and (entry.pin is not none) == state.pins.must_show(reader, entry.id)
}

pub fn entry_for(state: State, reader: Reader, id: Str) -> Entry {
  claim result.id == id and is_for(result, state, reader)

  Entry {
    id,
    score: state.filters.score(reader, state.posts.existing(id).features),
    mark: state.filters.mark(reader, id),
    pin: state.pins.pin(reader, id),
  }
}

spec fn may_show(state: State, reader: Reader, id: Str, day: Date) -> Bool {
  state.posts.is_from(id, day)
    or state.pins.is_still_required(reader, id, day)
    or state.pins.is_waiting(reader, id, day)
}

// Returns the posts that the page has, oldest first.
fn ids_for(state: State, reader: Reader, day: Date) -> List<Text> {
  claim every id: Text {
    if state.posts.is_from(id, day) or state.pins.is_due(reader, id, day) { result.has(id) }
  }

  claim every id in result { may_show(state, reader, id, day) }
  claim every id: Text { result.count_of(id) <= 1 }

  var ids = state.pins.due_on(reader, day)
  ids.extend(state.posts.ids_on(day))
  ids.keys().sorted()
}

pub fn page_for(state: State, reader: Reader, day: Date) -> Page {
  // Each of the day's posts is on the page, and is pinned if it's required or mentions the reader.
  claim every id: Text {
    if state.posts.is_from(id, day) {
      any entry in result.all() { entry.id == id }
    }
  }

  claim every id: Text {
    if state.posts.is_from(id, day) and state.pins.must_show(reader, id) {
      any entry in result.pinned { entry.id == id }
    }
  }

  // So is required reading that they haven't opened since it was required, and each of their
  // unopened mentions from earlier days.
  claim every id: Text {
    if state.pins.is_due(reader, id, day) {
      any entry in result.pinned { entry.id == id }
    }
  }

  // Whatever else is on it, a mention is there from the day it's posted until it's opened.
  claim every id: Text, posted_on: Date {
    is_mention = state.pins.mentioned_on(reader.id, id) is not none
    is_posted = state.posts.is_from(id, posted_on) and posted_on <= day
    if state.has_valid_pins()
        and is_mention
        and is_posted
        and not state.pins.is_opened(reader, id) {
      any entry in result.pinned { entry.id == id }
    }
  }

  // It has no other post, has none twice, and scores each by this reader's filter.
  claim every entry in result.all() { may_show(state, reader, entry.id, day) }
  claim every id: Text { result.all().count(entry => entry.id == id) <= 1 }
  claim every entry in result.all() { is_for(entry, state, reader) }

  ids = ids_for(state, reader, day)
  var entries = List<Entry>()
  for at, id in ids {
    invariant entries.size == at
    invariant every i in 0..at {
      entries[i].id == ids[i] and is_for(entries[i], state, reader)
    }

    entries.push(entry_for(state, reader, id))
  }

  prove every id: Text { entries.count(entry => entry.id == id) == ids.count_of(id) }
  pages.arrange(entries)
}
