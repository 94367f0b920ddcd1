// How members rank. An account saves its rank and not its role, and staff can change or remove only
// someone of a lower rank.
//
//   0 to 2   a member, a vendor and a moderator
//   3        an appointed admin, or one who was saved before admins were ranked
//   4 and up each admin whom the settings add, one above the last
//
// `State.top_rank` is the highest so far, and the settings' next admin goes above it. So whoever
// runs the server can always take the catalog back.
import settings
import server/members { Member }
import server/saved_state { Tx }
import ./access { Role }
import ./state { database, State }

// Clients see only roles, so all admins look alike to them.
pub fn role_of(rank: Int) -> Role {
  if rank > Role.admin.rank { return :admin }
  Role.all.first_where(role => role.rank == rank) else panic("a saved rank is a Role's")
}

// The rank of a member whom staff give this role. An admin who is given `admin` keeps the rank that
// they hold. One who was demoted first has lost it, and counts as appointed.
pub fn rank_when_given(role: Role, held: Int) -> Int {
  if role_of(held) == role { held } else { role.rank }
}

// Call this before serving.
pub fn add_admin_from_settings() {
  if named_member() is none {
    if add_above_everyone() { return }
  } else {
    use_up_members_name()
  }

  if settings.has("ADMIN_NAME") {
    Log.line(
      "app: no admin was added, and ADMIN_PASSWORD wasn't used. To change a password, use PUT /me/password"
    )
  }
}

fn named_member() -> Member? { database.members().by_name(try Env.get("ADMIN_NAME")) }

// Returns false if the library added nobody, as for a name that's unset, invalid or used up. The
// account and `top_rank` are saved in one change, so a crash can't keep just one of them.
fn add_above_everyone() -> Bool {
  rank = database.state().top_rank + 1
  members.add_admin_from_env_with(
    "ADMIN_NAME",
    "ADMIN_PASSWORD",
    database,
    role: rank,
    (draft, _) => { draft.state.top_rank = rank },
  )

  named_member()?.role == rank
}

// This changes nobody's rank, since the library never promotes a member who already has the name.
// It records the name as used, and warns that it isn't an admin's if that member ranks below
// `role`. So `role` is the lowest that an admin can have.
fn use_up_members_name() {
  members.add_admin_from_env("ADMIN_NAME", "ADMIN_PASSWORD", database, role: Role.admin.rank)
}

// Whether a change leaves `top_rank` no lower than it was, and no rank above it. The change that
// adds an admin from the settings has their rank as `tx.role`.
pub fn keeps_top_rank(before: State, after: State, tx: Tx) -> Bool {
  after.top_rank >= max(before.top_rank, tx.role)
    and tx.members.new_roles().all(given => given.role <= after.top_rank)
}
