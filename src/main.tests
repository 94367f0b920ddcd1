// The scenes that try every route. Those for each subject are in scenes/.
import server/access_test { Customer }
import server/request_search
import server/scenarios { anonymous }
import ./scenes/bodies {
  base_kit, build_json, copy_json, layout_json, pad, set_json, super_for_win,
}
import ./scenes/steps { add, ask, correct, log_in, password_change, sign_up_as, with_server }

// A tolerance is nobody's, so it's defined before the customers come. The access test would take
// one that's made in a customer's set-up to be theirs.
fn with_tolerance(scenario: fn()) {
  with_server(() => {
    _ = add(log_in("root"), "/tolerances", super_for_win)
    scenario()
  })
}

fn set_up_customer(name: Str) -> Customer {
  password = "{name} password"
  expect password_change(sign_up_as("vendor", name), password, password).send().status() == 200
  (owner, spare) = (log_in(name), log_in(name))
  layout =
    pad.replace("Pad", name).replace(`"width":1,"row":"R1"`, `"width":1,"height":1,"row":"R1"`)
  layout_id = add(owner, "/layouts", layout)
  expect owner.put("/layouts/{layout_id}", layout).status() == 200
  kit = base_kit.replace("Base", name)
  kit_id = add(owner, "/kits", kit)
  expect owner.put("/kits/{kit_id}", kit).status() == 200
  tolerance_id = anonymous().get("/tolerances").text_at("items.0.id")
  expect ask(owner, layout_id, [kit_id], tolerances: [tolerance_id]).status() == 200
  set_id = add(owner, "/me/sets", set_json("Esc*2", name))
  expect ask(owner, layout_id, [kit_id], sets: [set_id]).status() == 200
  expect correct(owner, set_id, "Esc*3", name).status() == 200
  copy_id = add(owner, "/me/sets", copy_json(kit_id))
  expect owner.put("/me/sets/{copy_id}", copy_json(kit_id)).status() == 200
  defaults: List<(Text, Text)> = [("space", "whole"), ("corner", "blocker")]
  whole = build_json(layout_id, [set_id, copy_id], [tolerance_id, tolerance_id], defaults, name)
  _ = add(owner, "/me/builds", whole)
  escape_id = add(owner, "/layouts", layout_json("Esc"))
  _ = add(owner, "/me/builds", build_json(escape_id, [set_id], [tolerance_id], name: name))
  Customer {
    people: [owner],
    staff: [log_in("root")],
    staff_only: ["/members/*", "POST PUT DELETE /tolerances/*"],
    leavers: [(spare, spare.new_request("POST", "/logout", ""))],
  }
}

// Anyone may read the whole catalog. A plan's `sets` are private, which scenes/builds.tests shows.
const public_reads: List<access_test.Exception> = [
  :shared("GET /layouts"),
  :shared("GET /layouts/:id"),
  :shared("POST /layouts/:id/arrangement"),
  :shared("POST /layouts/:id/plan"),
  :shared("GET /kits"),
  :shared("GET /kits/:id"),
  :shared("GET /tolerances/*"),
  :shared_input("POST /me/sets", "kit"),
  :shared_input("PUT /me/sets/:id", "kit"),
  :shared_input("POST /me/builds", "layout"),
]

test "no route lets one member change what's another's" with scenarios {
  set_time_limit(5m)
  access_test.run(with_tolerance, set_up_customer, public_reads)
}

test "no sequence of requests breaks a rule" (seed: request_search.Seed) with scenarios {
  set_time_limit(120s)
  request_search.run(with_tolerance, seed, set_up_customer)
}
