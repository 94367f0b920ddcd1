// These tests break each rule in `State.rules` on purpose. The routes never do, so nothing else
// would notice if a rule were weakened or removed.
import server/members
import ./assignment { AssignedCap }
import ./kit { Cap }
import ./layout { Choice, Key, Layout, Option }
import ./owned { SetRow }
import ./state { LayoutRow, put_build, put_kit, put_layout, put_set, database }
import ./tolerance { Tolerance }

// Returns whether the rules let `user_id` make this edit, starting from a State in which Ann has
// one layout, one kit, a set of two caps and a build that holds one of them.
fn is_allowed(user_id: Str, role: Role, make_edit: fn(edit State)) -> Bool {
  var before = State {}
  put_layout(edit before, "0", "ann")
  put_kit(edit before, "0", "ann")
  put_set(edit before, "0", "ann")
  put_build(edit before, "0", "ann", "0", [0])
  var after = copy before, tx = saved_state.fake_tx(user_id, Moment.epoch(), role.rank)
  make_edit(edit after)
  saved_state.run_rules(before, after, edit tx)
  tx.broken_rule is none
}

test "only its designer changes a layout" {
  expect is_allowed("ann", :member, state => state.layouts.remove("0"))
  expect not is_allowed("bo", :member, state => state.layouts.remove("0"))
  expect not is_allowed("bo", :member, state => put_layout(edit state, "0", "bo"))
  expect not is_allowed("bo", :member, state => put_layout(edit state, "1", "ann"))
}

test "a moderator may remove someone's layout, but not edit it or take it over" {
  expect is_allowed("mo", :moderator, state => state.layouts.remove("0"))
  expect not is_allowed("mo", :vendor, state => state.layouts.remove("0"))
  expect not is_allowed("mo", :moderator, state => put_layout(edit state, "0", "mo"))
  expect not is_allowed("mo", :moderator, state => {
    _ = state.layouts.update("0", row => { row.layout.name = "Other" })
  })
}

// Returns whether Ann may add an option whose second choice has a key at x, beside her key at 0.
fn may_offer_key_at(x: layout.Position) -> Bool {
  is_allowed("ann", :member, state => {
    _ = state.layouts.update("0", row => {
      extra = Choice { name: "extra", keys: [Key { ..row.layout.keys[0], x }] }
      row.layout.options = [
        Option { name: "corner", choices: [Choice { name: "blocker", keys: [] }, extra] },
      ]
    })
  })
}

test "a layout that can't be built isn't saved, whether it's new or edited" {
  expect may_offer_key_at(1) and not may_offer_key_at(0.999)

  key = Key { x: 0, y: 0, width: 1, row: "R1", label: "Esc" }
  crowded = LayoutRow { owner: "ann", layout: Layout { name: "Pad", keys: [key, key] } }
  expect not is_allowed("ann", :member, state => state.layouts.put(each("0", "1"), crowded))
}

test "a member has at most 200 layouts" {
  expect is_allowed(
    "ann",
    :member,
    state => for i in 1..200 { put_layout(edit state, "{i}", "ann") },
  )
  expect not is_allowed(
    "ann",
    :member,
    state => for i in 1..201 { put_layout(edit state, "{i}", "ann") },
  )
}

test "only its vendor edits a kit, and only while they're a vendor" {
  expect is_allowed("ann", :vendor, state => put_kit(edit state, "0", "ann", 12))
  expect not is_allowed("ann", :member, state => put_kit(edit state, "0", "ann", 12))
  expect not is_allowed("bo", :member, state => put_kit(edit state, "1", "bo"))
  expect not is_allowed("bo", :admin, state => put_kit(edit state, "0", "ann", 12))
  expect not is_allowed("bo", :vendor, state => put_kit(edit state, "0", "bo"))
  expect not is_allowed("bo", :vendor, state => state.kits.remove("0"))
  expect is_allowed("ann", :member, state => state.kits.remove("0"))
}

test "a vendor has at most 2,000 kits" {
  expect is_allowed(
    "ann",
    :vendor,
    state => for i in 1..2_000 { put_kit(edit state, "{i}", "ann") },
  )
  expect not is_allowed(
    "ann",
    :vendor,
    state => for i in 1..2_001 { put_kit(edit state, "{i}", "ann") },
  )
}

test "only a moderator changes a tolerance" {
  tolerance = Tolerance { name: "Exact" }
  expect is_allowed("mo", :moderator, state => state.tolerances.put("0", tolerance))
  expect not is_allowed("ann", :vendor, state => state.tolerances.put("0", tolerance))
}

fn remove_set_and_build(edit state: State) {
  state.sets.remove(("ann", "0"))
  state.builds.remove(("ann", "0"))
}

test "only its owner adds, corrects or removes a set" {
  expect is_allowed("ann", :member, state => put_set(edit state, "1", "ann"))
  expect is_allowed("ann", :member, state => remove_set_and_build(edit state))
  expect is_allowed("ann", :member, state => put_set(edit state, "0", "ann", 3))
  expect not is_allowed("bo", :admin, state => put_set(edit state, "0", "ann", 3))
  expect not is_allowed("bo", :admin, state => put_set(edit state, "1", "ann"))
  expect not is_allowed("bo", :admin, state => remove_set_and_build(edit state))
}

test "only its owner adds or removes a build, and nobody rearranges one" {
  expect is_allowed("ann", :member, state => put_build(edit state, "1", "ann", "0", [0]))
  expect is_allowed("ann", :member, state => state.builds.remove(("ann", "0")))
  expect not is_allowed("ann", :member, state => put_build(edit state, "0", "ann", "0", [0, 0]))
  expect not is_allowed("bo", :admin, state => put_build(edit state, "1", "ann", "0", [0]))
  expect not is_allowed("bo", :admin, state => state.builds.remove(("ann", "0")))
}

test "a build follows its cap to another line, and nothing else in it changes" {
  esc = Cap { width: 1, row: "R1", label: "Esc" }
  slip = each(0..=7)
  expect (slip == 0) == is_allowed("ann", :member, state => {
    for id in ["0", "1"] {
      state.sets.put(("ann", id), SetRow { name: "Spares", caps: [Cap { ..esc, label: "" }, esc] })
    }

    _ = state.builds.update(("ann", "0"), build => {
      build.assignments[0].cap.line = 1
      match slip {
        1 => build.name = "Other"
        2 => build.layout = "1"
        3 => build.assignments[0].key.x = 1
        4 => build.assignments[0].substituted = [:label]
        5 => build.assignments[0].cap.set = "1"
        6 => build.assignments[0].cap = AssignedCap {
          ..build.assignments[0].cap,
          line: 0,
          label: "",
        }
        7 => build.assignments[0].cap.line = 0
        else => {}
      }
    })
  })
}

test "a correction can't leave a line with fewer caps than builds hold" {
  quantity: kit.Quantity = each(1, 2)
  expect (quantity == 2) == is_allowed("ann", :member, state => {
    put_build(edit state, "1", "ann", "0", [0])
    put_set(edit state, "0", "ann", quantity)
  })
}

test "a cap is never on two keys, in one build or across several" {
  expect not is_allowed("ann", :member, state => put_build(edit state, "1", "ann", "0", [0, 0]))
  (lines, is_enough) = each((2, true), (3, false))
  expect is_enough == is_allowed("ann", :member, state => {
    state.builds.remove(("ann", "0"))
    put_build(edit state, "1", "ann", "0", List.filled(lines, 0))
  })
}

test "a build's caps are from its owner's sets, which stay while it holds them" {
  (set, line) = each((some("0"), 1), (some("0"), -1), (some("gone"), 0), (none, 0))
  expect not is_allowed("ann", :member, state => put_build(edit state, "1", "ann", set, [line]))
  expect not is_allowed("bo", :member, state => put_build(edit state, "1", "bo", "0", [0]))
  expect not is_allowed("ann", :member, state => state.sets.remove(("ann", "0")))
}

test "a build's cap is the one on its line of the set" {
  esc = Cap { width: 1, row: "R1", label: "Esc" }
  cap = each(
    esc,
    Cap { ..esc, width: 1.001 },
    Cap { ..esc, height: 2 },
    Cap { ..esc, row: "R2" },
    Cap { ..esc, label: "esc" },
  )
  expect (cap == esc) == is_allowed("ann", :member, state => {
    state.sets.put(("ann", "1"), SetRow { name: "Other", caps: [cap, esc] })
    put_build(edit state, "1", "ann", "1", [0])
  })

  expect (cap == esc) == is_allowed("ann", :member, state => {
    state.sets.put(("ann", "0"), SetRow { name: "Corrected", caps: [cap, esc] })
  })
}

test "only an admin makes a moderator or an admin, whatever the library would permit" {
  (giver, given) = (each(Role.all), each(Role.all))
  var tx = saved_state.fake_tx("mo", Moment.epoch(), giver.rank)
  ann = members.add_account(edit tx, "ann", members.no_password(), database)
  members.set_role(edit tx, ann.id, given.rank, members.allowed_by_app(), database)
  saved_state.run_rules(State {}, State {}, edit tx)
  expect (tx.broken_rule is none) == (giver is :admin or given is :member | :vendor)
}

test "no rank is above the top rank, which never falls" {
  (was, now, giver, given) = (each(4, 5), each(4, 5), each(4, 5), each(4, 5))
  var tx = saved_state.fake_tx("mo", Moment.epoch(), giver)
  ann = members.add_account(edit tx, "ann", members.no_password(), database)
  members.set_role(edit tx, ann.id, given, members.allowed_by_app(), database)
  saved_state.run_rules(State { top_rank: was }, State { top_rank: now }, edit tx)
  expect (tx.broken_rule is none) == (now == 5 or (was, giver, given) == (4, 4, 4))
}
