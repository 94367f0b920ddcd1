import ./assignment { AssignedCap, Assignment }
import ./kit { Cap }
import ./layout { Key }

pub fn put_layout(edit state: State, id: Str, owner: Str) {
  key = Key { x: 0, y: 0, width: 1, row: "R1", label: "Esc" }
  state.layouts.put(id, LayoutRow { owner, layout: Layout { name: "Pad", keys: [key] } })
}

pub fn put_kit(edit state: State, id: Str, owner: Str, price: kit.Price = 10) {
  caps: List<Cap> = [Cap { width: 1, row: "R1", label: "Esc" }]
  state.kits.put(id, KitRow { owner, kit: Kit { name: "Base", shop: "Shop", price, caps } })
}

pub fn put_set(edit state: State, id: Str, owner: Str, quantity: kit.Quantity = 2) {
  caps: List<Cap> = [Cap { width: 1, row: "R1", label: "Esc", quantity }]
  state.sets.put((owner, id), SetRow { name: "Spares", caps })
}

// The build takes a cap from each of these lines of a set.
pub fn put_build(edit state: State, id: Str, owner: Str, set: Text?, lines: [Int]) {
  assignments = lines.map(line => Assignment {
    key: Key { x: 0, y: 0, width: 1, row: "R1", label: "Esc" },
    cap: AssignedCap { kit: none, set, line, width: 1, height: 1, row: "R1", label: "Esc" },
    substituted: [],
  })

  state.builds.put((owner, id), BuildRow { name: "Desk", layout: "0", assignments })
}

test "a removed member's rows are deleted, and nobody else's are" {
  var state = State {}, tx = saved_state.fake_tx("ann", Moment.epoch())
  for owner in ["ann", "bo"] {
    put_layout(edit state, owner, owner)
    put_kit(edit state, owner, owner)
    put_set(edit state, owner, owner)
    put_build(edit state, owner, owner, owner, [0])
  }

  state.remove_member(edit tx, "ann")
  expect state.layouts.all().keys() == ["bo"] and state.kits.all().keys() == ["bo"]
  expect state.sets.all().keys() == [("bo", "bo")] and state.builds.all().keys() == [("bo", "bo")]
}
