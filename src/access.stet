// Who may do what. Anyone may read the catalog, so this is all about changing it.
import error
import server/saved_state { Tx }

pub fn check_owner(tx: Tx, owner: Str) {
  if owner != tx.user_id {
    fail error.forbidden("this is someone else's", code: "not_yours")
  }
}
