// The stored data, and the rules that it follows. Rows are kept in memory, and each change is
// synced to a log on disk before its response is sent. The whole catalog is public.
import server/saved_state { Tx }
import server/store
import ./layout { Layout }

const max_layouts_per_member = 200

pub data LayoutRow { owner: Text, layout: Layout }

pub data ByOwner { owner: store.Index<Text> }

pub ByOwner is store.Indexes<Text, LayoutRow> {
  fn add_keys(edit self, _id: Text, row: LayoutRow) { @owner.add(row.owner) }
}

pub type State {
  pub layouts: store.Table<Text, LayoutRow, store.InMemory, ByOwner> = store.Table(),
}

pub State is store.Tables

pub const database = saved_state.Database<State>.new()

// Deletes what a removed member had listed. The library calls it as that member.
pub fn State.remove_member(edit self, edit tx: Tx, _member_id: Str) {
  State { layouts: _ } = self  // A new table won't compile until it's listed here.
  for id in @layouts.all_with_key(it => it.owner, tx.user_id).keys() { @layouts.remove(id) }
}

pub State is saved_state.Stored {
  keeps_members = true

  // This runs after every change, whichever route made it. If a rule is broken, nothing is saved.
  fn rules(before: State, after: State, edit tx: Tx) {
    State { layouts } = after  // A new table won't compile until it's listed here.

    only_own_layouts = layouts.all_changes(before.layouts, (_, old_row, new_row) => {
      (old_row is none or old_row?.owner == tx.user_id)
        and (new_row is none or new_row?.owner == tx.user_id)
    })

    tx.guard_rule("only its designer changes a layout", only_own_layouts)

    tx.guard_rule(
      "a member's layouts are within the quota",
      layouts.count_by(it => it.owner, tx.user_id) <= max_layouts_per_member,
      message: "You have too many layouts.",
    )
  }
}
