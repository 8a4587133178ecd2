// The posts that a reader sees whatever their filter thinks. A pinned post is on its own day's
// page, and on each later one until the reader opens it, so a day off doesn't lose it.
import json { Json }
import time { Date }
import server/saved_state { Tx }
import server/store
import ./invitations { head_role }
import ./readers { Reader }

// A page carries over only the latest unopened mentions, and older ones follow as those are opened.
// Otherwise a backlog could grow until the page was too large to send.
const max_carried_mentions = 200

pub type Pin = required | mention
pub Pin is Json

// `required_at` is what `Pins.required` had for the post when the reader last opened it. So if the
// head requires a post that they opened earlier, it comes back.
data Opening { required_at: Moment? = none }

pub type Pins {
  mentions: store.Table<(Text, Text), Date> = store.Table(),  // by member and post, with its day
  required: store.Table<Text, Moment> = store.Table(),  // by post, with when it was required
  openings: store.Table<(Text, Text), Opening> = store.Table(),  // by reader and post
}

pub Pins is store.Tables

pub fn Pins.new() -> Pins { Pins {} }

pub fn Pins.mention(edit self, member_id: Str, post_id: Str, day: Date) {
  @mentions.put((member_id, post_id), day)
}

// Repeating this changes nothing, so it doesn't bring the post back for those who have opened it.
pub fn Pins.add_required(edit self, post_id: Str, now: Moment) {
  if not @required.has(post_id) { @required.put(post_id, now) }
}

pub fn Pins.remove_required(edit self, post_id: Str) { @required.remove(post_id) }

pub fn Pins.open(edit self, reader: Reader, post_id: Str) {
  @openings.put((reader.id, post_id), Opening { required_at: @required.get(post_id) })
}

pub fn Pins.is_opened(self, reader: Reader, post_id: Str) -> Bool {
  @openings.has((reader.id, post_id))
}

// The day of the post, if it mentions this member.
pub spec fn Pins.mentioned_on(self, member_id: Str, post_id: Str) -> Date? {
  @mentions.row((member_id, post_id))
}

pub spec fn Pins.must_show(self, reader: Reader, post_id: Str) -> Bool {
  @required.row(post_id) is not none or @mentions.row((reader.id, post_id)) is not none
}

pub spec fn Pins.is_still_required(self, reader: Reader, post_id: Str, day: Date) -> Bool {
  @required.row(post_id) is some(at)
    and time.date(at) <= day
    and @openings.row((reader.id, post_id)) is none
}

// Returns why the post is pinned for this reader, on any page that has it.
pub fn Pins.pin(self, reader: Reader, post_id: Str) -> Pin? {
  if @required.has(post_id) { return :required }
  if @mentions.has((reader.id, post_id)) { :mention } else { none }
}

// Returns the pinned posts that belong on this day's page even if they weren't posted on it.
pub fn Pins.due_on(self, reader: Reader, day: Date) -> Set<Text> {
  claim every id: Text {
    if @is_still_required(reader, id, day) { result.has(id) }
  }

  var due = Set<Text>(), carried = 0
  for ((_, id), posted_on) in @mentions.all().under(reader.id).reversed().to_list() {
    if carried == max_carried_mentions { break }
    if posted_on < day and not @is_opened(reader, id) {
      due.add(id)
      carried += 1
    }
  }

  for (id, at) in @required.all().to_list() {
    opened_since = @openings.get((reader.id, id)) == Opening { required_at: at }
    if time.date(at) == day or (time.date(at) < day and not opened_since) { due.add(id) }
  }

  due
}

// Deletes up to `limit` of a removed member's rows, and returns whether there were any.
pub fn Pins.forget(edit self, reader: Reader, limit: Int) -> Bool {
  not @mentions.remove_range(:under(reader.id), limit).is_empty()
    or not @openings.remove_range(:under(reader.id), limit).is_empty()
}

pub fn Pins.guard_rules(self, before: Pins, edit tx: Tx) {
  Pins { mentions, required, openings } = self
  mentions_stay = mentions.all_changes(before.mentions, ((owner, _), earlier, _) => {
    earlier is none or (owner == tx.user_id and tx.members.get(owner) is none)
  })

  tx.guard_rule("a mention stays for as long as its member does", mentions_stay)

  by_head = required.all_changes(before.required, (_, _, _) => tx.role >= head_role)
  tx.guard_rule("only the lab head sets the required reading", by_head)

  own_openings = openings.all_changes(before.openings, ((owner, _), _, _) => owner == tx.user_id)
  tx.guard_rule("nobody opens a post for someone else", own_openings)
}
