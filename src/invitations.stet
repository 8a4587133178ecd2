// Only the lab head can let someone in, by handing them a code that works once.
import codec
import error
import sha256
import server/members
import server/saved_state { Tx }
import server/store
import ./heads { head_role }

const lifetime = 168h  // a week

pub data Invitation { head_id: Text, expires_at: Moment }

// They're kept by the hash of their code, so a copy of the data doesn't let anyone in.
pub type Invitations { by_hash: store.Table<[u8; 32], Invitation> = store.Table() }
pub Invitations is store.Tables

pub fn Invitations.new() -> Invitations { Invitations {} }

// Returns the new invitation's code, and when it expires.
pub fn Invitations.issue(edit self, tx: Tx) -> (Text, Moment) {
  for (hash, invitation) in @by_hash.all().to_list() {
    if invitation.expires_at <= tx.now { @by_hash.remove(hash) }
  }

  (code, expires_at) = (codec.hex(Random.bytes(16)), tx.now + lifetime)
  @by_hash.insert(sha256.sha256(code), Invitation { head_id: tx.user_id, expires_at })
  (code, expires_at)
}

// Fails with 403 unless the code can be used. It lapses if the head who issued it has left.
pub fn Invitations.check(self, code: Str, now: Moment, lab: members.Members) {
  is_valid = @by_hash.get(sha256.sha256(code)) is some(invitation)
    and now < invitation.expires_at
    and lab.get(invitation.head_id) is not none

  if not is_valid {
    fail error.forbidden("the invitation is unknown, used or expired", code: "bad_invitation")
  }
}

pub fn Invitations.redeem(edit self, code: Str, tx: Tx) {
  @check(code, tx.now, tx.members)
  @by_hash.remove(sha256.sha256(code))
}

pub fn Invitations.guard_rules(self, before: Invitations, edit tx: Tx) {
  Invitations { by_hash } = self
  by_head = by_hash.all_changes(before.by_hash, (_, _, new) => new is none or tx.role >= head_role)
  kept_by_head = tx.keeps_rule("only the lab head invites", by_head)
  proved require kept_by_head
}
