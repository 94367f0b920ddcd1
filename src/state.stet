// The stored data, and the rules that it follows. Rows are kept in memory, and each change is
// synced to a log on disk before its response is sent. The whole catalog is public, and a member's
// own caps are private.
import server/saved_state { Tx }
import server/store
import ./access { has_role, Role }
import ./kit { Kit }
import ./layout { Layout }
import ./owned { Build, BuildRow, OwnedLine, SetRow }
import ./tolerance { Tolerance }

const max_layouts_per_member = 200
const max_kits_per_vendor = 2_000
const max_sets_per_member = 50
const max_builds_per_member = 50

pub data LayoutRow { owner: Text, layout: Layout }
pub data KitRow { owner: Text, kit: Kit }

// The key of a private row: its owner's id, and then its own. So a route that looks for one under
// its caller can't find anyone else's.
pub type OwnKey = (Text, Text)

pub data ByOwner { owner: store.Index<Text> }

pub ByOwner is store.Indexes<Text, LayoutRow> {
  fn add_keys(edit self, _id: Text, row: LayoutRow) { @owner.add(row.owner) }
}

pub ByOwner is store.Indexes<Text, KitRow> {
  fn add_keys(edit self, _id: Text, row: KitRow) { @owner.add(row.owner) }
}

pub type State {
  pub layouts: store.Table<Text, LayoutRow, store.InMemory, ByOwner> = store.Table(),
  pub kits: store.Table<Text, KitRow, store.InMemory, ByOwner> = store.Table(),
  pub tolerances: store.Table<Text, Tolerance> = store.Table(),
  pub sets: store.Table<OwnKey, SetRow> = store.Table(),
  pub builds: store.Table<OwnKey, BuildRow> = store.Table(),

  // The rank of the last admin whom the settings added, even if they've left. Nobody has a higher
  // one.
  pub top_rank: Int = Role.admin.rank,
}

pub State is store.Tables

pub const database = saved_state.Database<State>.new()

// Oldest first.
pub fn State.builds_of(self, member: Str) -> List<Build> {
  // It has each of the member's builds once, and no others.
  claim result.all_distinct(build => build.id)
  claim every build in result { @builds.row((member, build.id)) == build.row }
  claim every id: Text {
    if @builds.row((member, id)) is not none { result.any(build => build.id == id) }
  }

  @builds.keys_in(:under(member)).map(key => {
    Build { id: key.1, row: @builds.get(key) else panic("the key was just listed") }
  })
}

// Whether these are the lines of one of this member's sets, less the caps that their builds hold.
pub spec fn State.has_lines(self, member: Str, set_id: Str, lines: [OwnedLine]) -> Bool {
  @sets.row((member, set_id)) is some(row)
    and lines.size == row.caps.size
    and every at, line in lines {
      line.cap == row.caps[at]
        and line.free == line.cap.quantity - owned.held(@builds_of(member), set_id, at)
    }
}

pub fn State.owned_lines(self, member: Str, set_id: Str) -> List<OwnedLine>? {
  claim (result is none) == (@sets.row((member, set_id)) is none)
  claim if result is some(lines) { @has_lines(member, set_id, lines) }

  row = try @sets.get((member, set_id))
  owned.lines_of(set_id, row.caps, @builds_of(member))
}

// Whether each key of this member's builds has a cap to itself, from a set of theirs, and that cap
// is as the build describes it. It counts them afresh, and doesn't rely on the `owned_lines` that
// the builds are made from.
fn State.has_caps_for_builds(self, member: Str) -> Bool {
  var taken = Map<(Text, Int), Int>()
  for build in @builds_of(member) {
    for each in build.row.assignments {
      (set_id, line) = (each.cap.set else return false, each.cap.line)
      edit count = taken.get_or_insert((set_id, line), 0)
      count += 1
      has_cap = @sets.read((member, set_id), row => {
        row.caps.get(line) is some(cap) and count <= cap.quantity and each.cap.describes(cap)
      })

      if has_cap != true { return false }
    }
  }

  true
}

// Deletes what a removed member had saved. The library calls it as that member. A moderator's
// tolerances stay, since they're the catalog's.
pub fn State.remove_member(edit self, edit tx: Tx, _member_id: Str) {
  claim every id: Text {
    was = (old @layouts).row(id)
    identical(@layouts.row(id), if was?.owner == tx.user_id { none } else { was })
  }

  claim every id: Text {
    was = (old @kits).row(id)
    identical(@kits.row(id), if was?.owner == tx.user_id { none } else { was })
  }

  claim every key: OwnKey {
    identical(@sets.row(key), if key.0 == tx.user_id { none } else { (old @sets).row(key) })
  }

  claim every key: OwnKey {
    identical(@builds.row(key), if key.0 == tx.user_id { none } else { (old @builds).row(key) })
  }

  claim identical(@tolerances, old @tolerances)

  // A new table won't compile until it's listed here.
  State { layouts: _, kits: _, tolerances: _, sets: _, builds: _, top_rank: _ } = self

  layout_ids = @layouts.all_with_key(it => it.owner, tx.user_id).keys()
  for done, layout_id in layout_ids {
    invariant every id: Text {
      identical(
        @layouts.row(id),
        if layout_ids[..done].has(id) { none } else { (old @layouts).row(id) },
      )
    }

    @layouts.remove(layout_id)
  }

  kit_ids = @kits.all_with_key(it => it.owner, tx.user_id).keys()
  for done, kit_id in kit_ids {
    invariant every id: Text {
      identical(@kits.row(id), if kit_ids[..done].has(id) { none } else { (old @kits).row(id) })
    }

    @kits.remove(kit_id)
  }

  _ = @sets.remove_range(:under(tx.user_id))
  _ = @builds.remove_range(:under(tx.user_id))
}

pub State is saved_state.Stored {
  keeps_members = true

  // This runs after every change, whichever route made it. If a rule is broken, nothing is saved.
  fn rules(before: State, after: State, edit tx: Tx) {
    // A new table won't compile until it's listed here.
    State { layouts, kits, tolerances, sets, builds, top_rank } = after

    layouts_by_owner = layouts.all_changes(before.layouts, (_, old_row, new_row) => {
      respects_owner(tx, old_row?.owner, new_row?.owner)
    })

    kept_layouts_by_owner = tx.keeps_rule("only its designer edits a layout", layouts_by_owner)
    proved require kept_layouts_by_owner

    layouts_valid = layouts.all_changes(before.layouts, (_, _, new_row) => {
      new_row is not some(row) or row.layout.is_valid()
    })

    kept_layouts_valid = tx.keeps_rule("a saved layout can be built", layouts_valid)
    proved require kept_layouts_valid

    tx.guard_rule(
      "a member's layouts are within the quota",
      layouts.count_by(it => it.owner, tx.user_id) <= max_layouts_per_member,
      message: "You have too many layouts.",
    )

    kits_by_owner = kits.all_changes(before.kits, (_, old_row, new_row) => {
      respects_owner(tx, old_row?.owner, new_row?.owner)
        and (new_row is none or has_role(tx, :vendor))
    })

    kept_kits_by_owner = tx.keeps_rule("only its vendor edits a kit", kits_by_owner)
    proved require kept_kits_by_owner

    tx.guard_rule(
      "a vendor's kits are within the quota",
      kits.count_by(it => it.owner, tx.user_id) <= max_kits_per_vendor,
      message: "You have too many kits.",
    )

    by_moderator = tolerances.all_changes(before.tolerances, (_, _, _) => has_role(tx, :moderator))
    kept_by_moderator = tx.keeps_rule("only a moderator changes a tolerance", by_moderator)
    proved require kept_by_moderator

    sets_by_owner = sets.all_changes(before.sets, (key, _, _) => key.0 == tx.user_id)
    kept_sets_by_owner = tx.keeps_rule("only its owner changes a set", sets_by_owner)
    proved require kept_sets_by_owner

    tx.guard_rule(
      "a member's sets are within the quota",
      sets.count_under(tx.user_id) <= max_sets_per_member,
      message: "You have too many sets.",
    )

    builds_by_owner = builds.all_changes(before.builds, (key, old_row, new_row) => {
      key.0 == tx.user_id
        and (old_row is not some(was) or new_row is not some(now) or was.differs_only_in_lines(now))
    })

    kept_builds_by_owner =
      tx.keeps_rule("only its owner changes a build, and nobody rearranges one", builds_by_owner)
    proved require kept_builds_by_owner

    tx.guard_rule(
      "a member's builds are within the quota",
      builds.count_under(tx.user_id) <= max_builds_per_member,
      message: "You have too many builds.",
    )

    // Removing a build or adding a set can't break this. By the rules above, only the caller's can
    // have changed, so they're counted once, however many builds a correction has renumbered.
    only_frees_caps = builds.all_changes(before.builds, (_, _, new_row) => new_row is none)
      and sets.all_changes(before.sets, (_, old_row, _) => old_row is none)

    has_caps = only_frees_caps or after.has_caps_for_builds(tx.user_id)
    tx.guard_rule("each key of a build has a cap to itself", has_caps)

    appoints_staff = tx.members.new_roles().any(given => given.role >= Role.moderator.rank)
    tx.guard_rule("only an admin appoints staff", not appoints_staff or has_role(tx, :admin))

    // The change that adds an admin from the settings has their rank as `tx.role`.
    is_on_top = top_rank >= max(before.top_rank, tx.role)
      and tx.members.new_roles().all(given => given.role <= top_rank)
    tx.guard_rule("the settings' next admin will outrank everyone", is_on_top)
  }
}

// A row is saved only by its owner, who never changes. A moderator may remove it too. An owner is
// none if the row didn't exist, or no longer does.
fn respects_owner(tx: Tx, old_owner: Text?, new_owner: Text?) -> Bool {
  was_own = old_owner is none or old_owner == tx.user_id
  if new_owner is none { return was_own or has_role(tx, :moderator) }
  was_own and new_owner == tx.user_id
}
