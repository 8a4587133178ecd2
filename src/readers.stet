// Whose filter a request may use. A Reader can only be made for the caller, so no handler can
// reach another member's marks or counts.
import server/http
import server/saved_state { Tx }

pub check Reader { pub readonly id: Text }

pub fn of_caller(caller: http.SignedIn<Text>) -> Reader {
  claim result.id == caller.id

  Reader { id: caller.id }
}

// The member that a change is made for, which a handler can't set.
pub fn of_change(tx: Tx) -> Reader {
  claim result.id == tx.user_id

  Reader { id: tx.user_id }
}
