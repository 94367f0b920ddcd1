// The rules that every change to the stored data has to pass, table by table. `State.rules` runs
// them, and rules.tests breaks each on purpose.
import server/saved_state { Tx }
import ./access { has_role, Role }
import ./ranks
import ./state { State }

const max_layouts_per_member = 200
const max_kits_per_vendor = 2_000
const max_sets_per_member = 50
const max_builds_per_member = 50

pub fn check_layouts(before: State, after: State, edit tx: Tx) {
  by_owner = after.layouts.all_changes(before.layouts, (_, old_row, new_row) => {
    respects_owner(tx, old_row?.owner, new_row?.owner)
  })

  kept_by_owner = tx.keeps_rule("only its designer edits a layout", by_owner)
  proved require kept_by_owner

  valid = after.layouts.all_changes(before.layouts, (_, _, new_row) => {
    new_row is not some(row) or row.layout.is_valid()
  })

  kept_valid = tx.keeps_rule("a saved layout can be built", valid)
  proved require kept_valid

  tx.guard_rule(
    "a member's layouts are within the quota",
    after.layouts.count_by(it => it.owner, tx.user_id) <= max_layouts_per_member,
    message: "You have too many layouts.",
  )
}

pub fn check_kits(before: State, after: State, edit tx: Tx) {
  by_owner = after.kits.all_changes(before.kits, (_, old_row, new_row) => {
    respects_owner(tx, old_row?.owner, new_row?.owner)
      and (new_row is none or has_role(tx, :vendor))
  })

  kept_by_owner = tx.keeps_rule("only its vendor edits a kit", by_owner)
  proved require kept_by_owner

  tx.guard_rule(
    "a vendor's kits are within the quota",
    after.kits.count_by(it => it.owner, tx.user_id) <= max_kits_per_vendor,
    message: "You have too many kits.",
  )
}

// A row is saved only by its owner, who never changes. A moderator may remove it too. An owner is
// none if the row didn't exist, or no longer does.
fn respects_owner(tx: Tx, old_owner: Text?, new_owner: Text?) -> Bool {
  was_own = old_owner is none or old_owner == tx.user_id
  if new_owner is none { return was_own or has_role(tx, :moderator) }
  was_own and new_owner == tx.user_id
}

pub fn check_tolerances(before: State, after: State, edit tx: Tx) {
  by_moderator =
    after.tolerances.all_changes(before.tolerances, (_, _, _) => has_role(tx, :moderator))
  kept_by_moderator = tx.keeps_rule("only a moderator changes a tolerance", by_moderator)
  proved require kept_by_moderator
}

pub fn check_sets(before: State, after: State, edit tx: Tx) {
  by_owner = after.sets.all_changes(before.sets, (key, _, _) => key.0 == tx.user_id)
  kept_by_owner = tx.keeps_rule("only its owner changes a set", by_owner)
  proved require kept_by_owner

  tx.guard_rule(
    "a member's sets are within the quota",
    after.sets.count_under(tx.user_id) <= max_sets_per_member,
    message: "You have too many sets.",
  )
}

pub fn check_builds(before: State, after: State, edit tx: Tx) {
  by_owner = after.builds.all_changes(before.builds, (key, old_row, new_row) => {
    key.0 == tx.user_id
      and (old_row is not some(was) or new_row is not some(now) or was.differs_only_in_lines(now))
  })

  kept_by_owner =
    tx.keeps_rule("only its owner changes a build, and nobody rearranges one", by_owner)
  proved require kept_by_owner

  tx.guard_rule(
    "a member's builds are within the quota",
    after.builds.count_under(tx.user_id) <= max_builds_per_member,
    message: "You have too many builds.",
  )
}

// This rule spans two tables, since a change to either a set or a build could break it.
pub fn check_held_caps(before: State, after: State, edit tx: Tx) {
  // Removing a build or adding a set can't break this. By the rules above, only the caller's can
  // have changed, so they're counted once, however many builds a correction has renumbered.
  only_frees_caps = after.builds.all_changes(before.builds, (_, _, new_row) => new_row is none)
    and after.sets.all_changes(before.sets, (_, old_row, _) => old_row is none)

  has_caps = only_frees_caps or has_caps_for_builds(after, tx.user_id)
  tx.guard_rule("each key of a build has a cap to itself", has_caps)
}

// Whether each key of this member's builds has a cap to itself, from a set of theirs, and that cap
// is as the build describes it. It counts them afresh, and doesn't rely on the `owned_lines` that
// the builds are made from.
fn has_caps_for_builds(state: State, member: Str) -> Bool {
  var taken = Map<(Text, Int), Int>()
  for build in state.builds_of(member) {
    for each in build.row.assignments {
      (set_id, line) = (each.cap.set else return false, each.cap.line)
      edit count = taken.get_or_insert((set_id, line), 0)
      count += 1
      has_cap = state.sets.read((member, set_id), row => {
        row.caps.get(line) is some(cap) and count <= cap.quantity and each.cap.describes(cap)
      })

      if has_cap != true { return false }
    }
  }

  true
}

pub fn check_ranks(before: State, after: State, edit tx: Tx) {
  appoints_staff = tx.members.new_roles().any(given => given.role >= Role.moderator.rank)
  tx.guard_rule("only an admin appoints staff", not appoints_staff or has_role(tx, :admin))

  is_on_top = ranks.keeps_top_rank(before, after, tx)
  tx.guard_rule("the settings' next admin will outrank everyone", is_on_top)
}
