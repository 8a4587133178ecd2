// The posts that a reader sees whatever their filter thinks. A pinned post is on its own day's
// page, and on each later one until the reader opens it, so a day off doesn't lose it.
import json { Json }
import time { Date }
import server/saved_state { Tx }
import server/store
import ./readers { Reader }

pub type Pin = mention
pub Pin is Json

data Opening {}

pub type Pins {
  mentions: store.Table<(Text, Text), Date> = store.Table(),     // by member and post, with its day
  openings: store.Table<(Text, Text), Opening> = store.Table(),  // by reader and post
}

pub Pins is store.Tables

pub fn Pins.new() -> Pins { Pins {} }

pub fn Pins.mention(edit self, member_id: Str, post_id: Str, day: Date) {
  @mentions.put((member_id, post_id), day)
}

pub fn Pins.open(edit self, reader: Reader, post_id: Str) {
  @openings.put((reader.id, post_id), Opening {})
}

pub fn Pins.is_opened(self, reader: Reader, post_id: Str) -> Bool {
  @openings.has((reader.id, post_id))
}

// Returns why the post is pinned for this reader, on any page that has it.
pub fn Pins.pin(self, reader: Reader, post_id: Str) -> Pin? {
  if @mentions.has((reader.id, post_id)) { :mention } else { none }
}

// Returns the pinned posts that belong on this day's page, whichever day they were posted on.
pub fn Pins.due_on(self, reader: Reader, day: Date) -> Set<Text> {
  var due = Set<Text>()
  for ((_, id), since) in @mentions.all().under(reader.id).to_list() {
    if since == day or (since < day and not @is_opened(reader, id)) { due.add(id) }
  }

  due
}

pub fn Pins.guard_rules(self, before: Pins, edit tx: Tx) {
  Pins { mentions, openings } = self
  mentions_stay = mentions.all_old_rows(before.mentions, _ => false)
  tx.guard_rule("a mention is never taken back", mentions_stay)

  own_openings = openings.all_changes(before.openings, ((owner, _), _, _) => owner == tx.user_id)
  tx.guard_rule("nobody opens a post for someone else", own_openings)
}
