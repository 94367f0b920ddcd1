// The stored data. Rows are kept in memory, and each change is synced to a log on disk before its
// response is sent. The whole catalog is public, and a member's own caps are private.
import server/saved_state { Tx }
import server/store
import ./access { Role }
import ./kit { Kit }
import ./layout { Layout }
import ./owned { Build, BuildRow, OwnedLine, SetRow }
import ./rules
import ./tolerance { Tolerance }

pub data LayoutRow { owner: Text, layout: Layout }
pub data KitRow { owner: Text, kit: Kit }

// The key of a private row: its owner's id, and then its own. So a route that looks for one under
// its caller can't find anyone else's.
pub type OwnKey = (Text, Text)

pub data ByOwner { owner: store.Index<Text> }

pub ByOwner is store.Indexes<Text, LayoutRow> {
  fn add_keys(edit self, _id: Text, row: LayoutRow) { @owner.add(row.owner) }
}

pub ByOwner is store.Indexes<Text, KitRow> {
  fn add_keys(edit self, _id: Text, row: KitRow) { @owner.add(row.owner) }
}

pub type State {
  pub layouts: store.Table<Text, LayoutRow, store.InMemory, ByOwner> = store.Table(),
  pub kits: store.Table<Text, KitRow, store.InMemory, ByOwner> = store.Table(),
  pub tolerances: store.Table<Text, Tolerance> = store.Table(),
  pub sets: store.Table<OwnKey, SetRow> = store.Table(),
  pub builds: store.Table<OwnKey, BuildRow> = store.Table(),

  // The rank of the last admin whom the settings added, even if they've left. See ranks.stet.
  pub top_rank: Int = Role.admin.rank,
}

pub State is store.Tables

pub const database = saved_state.Database<State>.new()

// Oldest first.
pub fn State.builds_of(self, member: Str) -> List<Build> {
  // It has each of the member's builds once, and no others.
  claim result.all_distinct(build => build.id)
  claim every build in result { @builds.row((member, build.id)) == build.row }
  claim every id: Text {
    if @builds.row((member, id)) is not none { result.any(build => build.id == id) }
  }

  @builds.keys_in(:under(member)).map(key => {
    Build { id: key.1, row: @builds.get(key) else panic("the key was just listed") }
  })
}

// Whether these are the lines of one of this member's sets, less the caps that their builds hold.
pub spec fn State.has_lines(self, member: Str, set_id: Str, lines: [OwnedLine]) -> Bool {
  @sets.row((member, set_id)) is some(row)
    and lines.size == row.caps.size
    and every at, line in lines {
      line.cap == row.caps[at]
        and line.free == line.cap.quantity - owned.held(@builds_of(member), set_id, at)
    }
}

pub fn State.owned_lines(self, member: Str, set_id: Str) -> List<OwnedLine>? {
  claim (result is none) == (@sets.row((member, set_id)) is none)
  claim if result is some(lines) { @has_lines(member, set_id, lines) }

  row = try @sets.get((member, set_id))
  owned.lines_of(set_id, row.caps, @builds_of(member))
}

// Deletes what a removed member had saved. The library calls it as that member. A moderator's
// tolerances stay, since they're the catalog's.
pub fn State.remove_member(edit self, edit tx: Tx, _member_id: Str) {
  claim every id: Text {
    was = (old @layouts).row(id)
    identical(@layouts.row(id), if was?.owner == tx.user_id { none } else { was })
  }

  claim every id: Text {
    was = (old @kits).row(id)
    identical(@kits.row(id), if was?.owner == tx.user_id { none } else { was })
  }

  claim every key: OwnKey {
    identical(@sets.row(key), if key.0 == tx.user_id { none } else { (old @sets).row(key) })
  }

  claim every key: OwnKey {
    identical(@builds.row(key), if key.0 == tx.user_id { none } else { (old @builds).row(key) })
  }

  claim identical(@tolerances, old @tolerances)

  // A new table won't compile until it's listed here.
  State { layouts: _, kits: _, tolerances: _, sets: _, builds: _, top_rank: _ } = self

  layout_ids = @layouts.all_with_key(it => it.owner, tx.user_id).keys()
  for done, layout_id in layout_ids {
    invariant every id: Text {
      identical(
        @layouts.row(id),
        if layout_ids[..done].has(id) { none } else { (old @layouts).row(id) },
      )
    }

    @layouts.remove(layout_id)
  }

  kit_ids = @kits.all_with_key(it => it.owner, tx.user_id).keys()
  for done, kit_id in kit_ids {
    invariant every id: Text {
      identical(@kits.row(id), if kit_ids[..done].has(id) { none } else { (old @kits).row(id) })
    }

    @kits.remove(kit_id)
  }

  _ = @sets.remove_range(:under(tx.user_id))
  _ = @builds.remove_range(:under(tx.user_id))
}

pub State is saved_state.Stored {
  keeps_members = true

  // This runs after every change, whichever route made it. If a rule is broken, nothing is saved.
  fn rules(before: State, after: State, edit tx: Tx) {
    // A new table won't compile until it's listed here.
    State { layouts: _, kits: _, tolerances: _, sets: _, builds: _, top_rank: _ } = after

    rules.check_layouts(before, after, edit tx)
    rules.check_kits(before, after, edit tx)
    rules.check_tolerances(before, after, edit tx)
    rules.check_sets(before, after, edit tx)
    rules.check_builds(before, after, edit tx)
    rules.check_held_caps(before, after, edit tx)
    rules.check_ranks(before, after, edit tx)

    // Each route has to prove the `proved require` lines of those functions. Stet passes them on to
    // the routes only if this function has such a line too.
    proved require true
  }
}
