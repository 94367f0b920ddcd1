// Who may do what. Anyone may read the catalog, so this is all about changing it.
import error
import json { Json }
import server/saved_state { Tx }
import server/verbs

const vendor_rank = 1

// Each role includes those before it. Accounts store the rank, so a rank can't be changed.
// `admin` has an appointed admin's rank. ranks.stet says who ranks higher.
pub table Role | rank: Int {
  member       | 0
  vendor       | vendor_rank
  moderator    | 2
  admin        | 3
}

pub Role is Json

// A caller who may list kits.
pub type Vendor = verbs.HasRole<Text, vendor_rank>

pub fn has_role(tx: Tx, role: Role) -> Bool {
  // The routes and `State.rules` both call this, so their proofs are only as good as it is. The
  // numbers are the ranks in accounts that are already saved.
  claim if role is :vendor { result == (tx.role >= 1) }
  claim if role is :moderator { result == (tx.role >= 2) }
  claim if role is :admin { result == (tx.role >= 3) }

  tx.role >= role.rank
}

// A route's caller type has tested the role too, but the proofs of `State.rules` can't see that.
pub fn check_role(tx: Tx, role: Role) {
  if not has_role(tx, role) { fail error.forbidden("this needs the role {role}") }
}

pub fn check_may_edit(tx: Tx, owner: Str) {
  if owner != tx.user_id { fail not_yours() }
}

// A moderator may take down anything, but may not put words or prices in its owner's mouth.
pub fn check_may_delete(tx: Tx, owner: Str) {
  if owner != tx.user_id and not has_role(tx, :moderator) { fail not_yours() }
}

fn not_yours() -> error.Error { error.forbidden("this is someone else's", code: "not_yours") }
