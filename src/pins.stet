// The posts that a reader sees whatever their filter thinks. A pinned post is on its own day's
// page, and on each later one until the reader opens it, so a day off doesn't lose it.
import json { Json }
import time { Date }
import server/saved_state { Tx }
import server/store
import ./heads { head_role }
import ./posts { Posts }
import ./readers { Reader }

pub type Pin = required | mention
pub Pin is Json

// What `Pins.required` and `Pins.rounds` had for the post when the reader last opened it. If either
// differs now, the head has required it since, and it comes back.
//
// Both are needed. The time alone would miss a post that's dropped and required again while the
// clock stands still. The round alone would miss one in data from before rounds were counted, where
// every post and opening is in round 0.
data Opening { required_at: Moment? = none, round: Size = 0 }

pub type Pins {
  mentions: store.Table<(Text, Text), Date> = store.Table(),  // by member and post, with its day
  required: store.Table<Text, Moment> = store.Table(),  // by post, with when it was required
  rounds: store.Table<Text, Size> = store.Table(),  // by post, and rises each time it's required
  openings: store.Table<(Text, Text), Opening> = store.Table(),  // by reader and post
}

pub Pins is store.Tables

pub fn Pins.new() -> Pins { Pins {} }

pub fn Pins.mention(edit self, member_id: Str, post_id: Str, day: Date) {
  // A post may name someone twice, but it has only one day.
  require (@mentions.get((member_id, post_id)) else day) == day

  @mentions.put((member_id, post_id), day)
}

fn Pins.round(self, post_id: Str) -> Size { @rounds.get(post_id) else 0 }

// Nobody has opened a post in a round that's still to come.
pub spec fn Pins.openings_are_past(self) -> Bool {
  every key: (Text, Text) {
    if @openings.row(key) is some(opening) { opening.round <= @round(key.1) }
  }
}

// Each other post is as much required reading as it was earlier, for everyone.
spec fn Pins.changes_only(self, post_id: Str, earlier: Pins) -> Bool {
  every reader: Reader, id: Text, day: Date {
    id == post_id
      or @is_still_required(reader, id, day) == earlier.is_still_required(reader, id, day)
  }
}

// Repeating this changes nothing, so it doesn't bring the post back for those who have opened it.
pub fn Pins.add_required(edit self, post_id: Str, now: Moment) {
  // From today on, a newly required post is due even for a reader who had opened it.
  claim every reader: Reader, day: Date {
    is_new = (old @required).row(post_id) is none
    if (old self).openings_are_past() and is_new and time.date(now) <= day {
      @is_due(reader, post_id, day)
    }
  }

  claim @changes_only(post_id, old self)

  if @required.has(post_id) { return }
  @required.put(post_id, now)
  @rounds.put(post_id, @round(post_id) + 1)
}

pub fn Pins.remove_required(edit self, post_id: Str) {
  claim @changes_only(post_id, old self)

  @required.remove(post_id)
}

pub fn Pins.open(edit self, reader: Reader, post_id: Str) {
  // It stops coming back for this reader, and no other post does, for anyone.
  claim every day: Date { not @is_waiting(reader, post_id, day) }
  claim every anyone: Reader, id: Text, day: Date {
    if anyone.id != reader.id or id != post_id {
      @is_waiting(anyone, id, day) == (old self).is_waiting(anyone, id, day)
        and @is_still_required(anyone, id, day) == (old self).is_still_required(anyone, id, day)
    }
  }

  opening = Opening { required_at: @required.get(post_id), round: @round(post_id) }
  @openings.put((reader.id, post_id), opening)
}

pub fn Pins.is_opened(self, reader: Reader, post_id: Str) -> Bool {
  @openings.has((reader.id, post_id))
}

// The day of the post, if it mentions this member.
pub spec fn Pins.mentioned_on(self, member_id: Str, post_id: Str) -> Date? {
  @mentions.row((member_id, post_id))
}

pub spec fn Pins.must_show(self, reader: Reader, post_id: Str) -> Bool {
  @required.row(post_id) is not none or @mentions.row((reader.id, post_id)) is not none
}

// It was required on this day, or was required earlier and hasn't been opened since.
pub spec fn Pins.is_still_required(self, reader: Reader, post_id: Str, day: Date) -> Bool {
  at = @required.row(post_id) else return false
  is_opened_since = @openings.row((reader.id, post_id)) is some(opening)
    and opening.required_at == at
    and opening.round == @round(post_id)

  time.date(at) == day or (time.date(at) < day and not is_opened_since)
}

// It's from an earlier day, mentions the reader, and they've never opened it.
pub spec fn Pins.is_waiting(self, reader: Reader, post_id: Str, day: Date) -> Bool {
  @mentioned_on(reader.id, post_id) is some(posted_on)
    and posted_on < day
    and @openings.row((reader.id, post_id)) is none
}

// It has to be pinned on this day's page, whichever day it was posted on.
pub spec fn Pins.is_due(self, reader: Reader, post_id: Str, day: Date) -> Bool {
  @is_still_required(reader, post_id, day) or @is_waiting(reader, post_id, day)
}

// Each pin is on a post, and each mention has its post's day. A pin on nothing would make a whole
// page panic, and a mention with a later day would be missing from the pages in between.
pub spec fn Pins.match_posts(self, posts: Posts) -> Bool {
  (every id: Text { @required.row(id) is none or posts.has(id) }) and every key: (Text, Text) {
    if @mentions.row(key) is some(day) { posts.is_from(key.1, day) }
  }
}

// Returns why the post is pinned for this reader, on any page that has it.
pub fn Pins.pin(self, reader: Reader, post_id: Str) -> Pin? {
  if @required.has(post_id) { return :required }
  if @mentions.has((reader.id, post_id)) { :mention } else { none }
}

fn Pins.carried_mentions(self, reader: Reader, day: Date) -> Set<Text> {
  claim every id in result { @is_waiting(reader, id, day) }
  claim every id: Text {
    if @is_waiting(reader, id, day) { result.has(id) }
  }

  mentions = @mentions.all().under(reader.id).to_list()
  prove every (key, _) in mentions { key.0 == reader.id }

  var carried = Set<Text>()
  for at, ((_, id), posted_on) in mentions {
    invariant every i in 0..at {
      if @is_waiting(reader, mentions[i].0.1, day) { carried.has(mentions[i].0.1) }
    }

    if posted_on < day and not @is_opened(reader, id) { carried.add(id) }
  }

  prove every id: Text {
    if @is_waiting(reader, id, day) {
      any i in 0..mentions.size { mentions[i].0.1 == id }
    }
  }

  carried
}

// Returns the pinned posts that belong on this day's page even if they weren't posted on it.
pub fn Pins.due_on(self, reader: Reader, day: Date) -> Set<Text> {
  claim every id: Text {
    if @is_due(reader, id, day) { result.has(id) }
  }

  claim every id in result {
    @is_still_required(reader, id, day) or @is_waiting(reader, id, day)
  }

  var due = @carried_mentions(reader, day)
  for (id, at) in @required.all().to_list() {
    opened_since = @openings.get((reader.id, id)) == Opening { required_at: at, round: @round(id) }
    if time.date(at) == day or (time.date(at) < day and not opened_since) { due.add(id) }
  }

  due
}

// Deletes up to `limit` of a removed member's rows, and returns whether there were any.
pub fn Pins.forget(edit self, reader: Reader, limit: Int) -> Bool {
  not @mentions.remove_range(:under(reader.id), limit).is_empty()
    or not @openings.remove_range(:under(reader.id), limit).is_empty()
}

pub fn Pins.guard_rules(self, before: Pins, edit tx: Tx) {
  Pins { mentions, required, rounds, openings } = self
  mentions_stay = mentions.all_changes(before.mentions, ((owner, _), earlier, _) => {
    earlier is none or (owner == tx.user_id and tx.members.get(owner) is none)
  })

  kept_mentions_stay =
    tx.keeps_rule("a mention stays for as long as its member does", mentions_stay)
  proved require kept_mentions_stay

  by_head = required.all_changes(before.required, (_, _, _) => tx.role >= head_role)
    and rounds.all_changes(before.rounds, (_, _, _) => tx.role >= head_role)

  kept_by_head = tx.keeps_rule("only the lab head sets the required reading", by_head)
  proved require kept_by_head

  own_openings = openings.all_changes(before.openings, ((owner, _), _, _) => owner == tx.user_id)
  kept_own_openings = tx.keeps_rule("nobody opens a post for someone else", own_openings)
  proved require kept_own_openings
}
