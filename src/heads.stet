// The lab's heads, who all have the same role. This keeps the order in which they were appointed,
// since server/members lists them by the clock, which may have been set back.
import server/members { Member }
import server/saved_state { Tx }
import server/store

// The role that server/members stores for the lab head. Everyone else has 0.
pub const head_role = 1

// The first head is number 1. A head's row stays after they leave, so no number is given twice.
pub type Heads { numbers: store.Table<Text, Int> = store.Table() }
pub Heads is store.Tables

pub fn Heads.new() -> Heads { Heads {} }

// Call this in the change that adds the head.
pub fn Heads.appoint(edit self, tx: Tx) { @numbers.insert(tx.user_id, @numbers.size() + 1) }

// Heads in data from before they were numbered come first, in the order that they joined.
fn Heads.place(self, lab: [Member], id: Str) -> (Int, Int)? {
  joined = try lab.find_where(member => member.id == id and member.role >= head_role)
  (@numbers.get(id) else 0, joined)
}

// Returns whether both are heads, and the first was appointed before the second.
pub fn Heads.is_earlier(self, lab: [Member], id: Str, other_id: Str) -> Bool {
  @place(lab, id) is some(place) and @place(lab, other_id) is some(other) and place < other
}

pub fn Heads.guard_rules(self, before: Heads, edit tx: Tx) {
  Heads { numbers } = self
  unchanged = numbers.all_old_rows(before.numbers, _ => false)
  kept_unchanged = tx.keeps_rule("a head's number never changes", unchanged)
  proved require kept_unchanged
}
