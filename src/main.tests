// These tests run the real server on a simulated network, disk and clock.
import json
import tasks
import server/access_test { Customer }
import server/request_search
import server/scenarios { TestClient, anonymous, stored_rows, wait }
import ./scenes/bodies {
  base_kit, build_json, copy_json, kit_json, layout_json, pad, set_json, super_for_win,
}
import ./scenes/replies { ids_in }
import ./scenes/setups { Catalog, with_catalog }
import ./scenes/steps {
  add, ask, correct, expect_kept, log_in, password_change, repeatable, send_twice, sign_up,
  sign_up_as, with_server,
}

// Limits

// Calls `meanwhile` while the member has this many plans open, and expects each to be answered.
fn while_asking(member: TestClient, catalog: Catalog, count: Size, meanwhile: concurrent fn()) {
  slow = member.with_slow_body(4s)
  (plans, _) = tasks.all(
    () => tasks.map_index(count, _ => ask(slow, catalog.pad, [catalog.base])),
    () => {
      wait(1s)
      meanwhile()
    },
  )
  expect plans.all(plan => plan.status() == 200)
}

test "an account's 17th request at once gets 429, and nobody else's does" with scenarios {
  with_catalog(catalog => {
    Catalog { ann, bob, base, .. } = catalog
    (other_session, layouts) = (log_in("ann"), ids_in(ann.get("/layouts")))
    while_asking(ann, catalog, 15, () => { expect ask(ann, catalog.pad, [base]).status() == 200 })
    while_asking(ann, catalog, 16, () => {
      expect ask(ann, catalog.pad, [base]).status() == 429
      expect other_session.post("/layouts", pad).status() == 429
      expect ask(bob, catalog.pad, [base]).status() == 200
      expect ann.get("/layouts").status() == 200  // A public route doesn't ask who is calling.
    })

    expect ask(ann, catalog.pad, [base]).status() == 200
    expect ids_in(ann.get("/layouts")) == layouts
  })
}

// All that the server keeps, including the library's own tables.
fn stored_bytes() -> Int { stored_rows().sum(row => row.key.size + row.value.size) }

// That many different labels, as in "0 1 2".
fn numbers(count: Size) -> Text { List.filled_by(count, at => "{at}").join(" ") }

test "saving one layout again and again doesn't take the room of many" with scenarios {
  with_server(() => {
    (ann, layout) = (sign_up("ann"), layout_json(numbers(300)))
    path = "/layouts/{add(ann, "/layouts", layout)}"
    with_one = stored_bytes()
    for i in 0..10 {
      expect ann.with_header("idempotency-key", "key-{i}").put(path, layout).status() == 200
    }

    expect stored_bytes() < 2 * with_one
  })
}

// Where each kind of thing is listed, and one that has `count` keys, caps or substitutions.
fn catalog_samples(count: Size) -> List<(Text, Text)> {
  labels = numbers(count)
  substitutions = labels.words().map(label => json.object().put("cap", label).finish())
  [
    ("/layouts", layout_json(labels)),
    ("/kits", kit_json(labels, "1")),
    ("/tolerances", json.object().put("name", "Any").raw_list("labels", substitutions).finish()),
  ]
}

type PartCount = Int where 1 <= it < 200

test "a write of any size can be repeated, and leaves little behind once its row is gone" (
  count: PartCount,
) with scenarios {
  with_server(() => {
    (root, kind) = (log_in("root"), each(0..catalog_samples(1).size))
    (list, body) = catalog_samples(count)[kind]
    when_empty = stored_bytes()

    created = send_twice(root, "POST", list, body)
    path = "{list}/{created.text_at("id")}"
    expect created.status() == 201 and created.body == root.get(path).body

    edited = send_twice(root, "PUT", path, catalog_samples(count + 1)[kind].1)
    expect edited.status() == 200 and edited.body == root.get(path).body
    expect edited.body != created.body
    reused = root.with_header("idempotency-key", "PUT").put(path, body)
    expect reused.status() == 409 and reused.text_at("error") == "key_reused"

    expect send_twice(root, "DELETE", path).status() == 204
    expect stored_bytes() <= when_empty + 3 * 1_000
  })
}

test "each list's pages have all of its rows, once each" with scenarios {
  with_server(() => {
    (root, (list, body)) = (log_in("root"), each(catalog_samples(1)))
    ids = List.filled_by(3, _ => add(root, list, body))
    first = anonymous().get("{list}?limit=2")
    last = anonymous().get("{list}?limit=2&from={first.text_at("next")}")
    expect ids_in(first) + ids_in(last) == ids and last.json_at("next") == "null"
  })
}

// Faults

test "whatever fails, what was acknowledged as deleted stays deleted" with scenarios {
  set_time_limit(120s)
  with_server(() => {
    (root, vi) = (log_in("root"), sign_up_as("vendor", "vi"))
    (layout, base) = (add(vi, "/layouts", pad), add(vi, "/kits", base_kit))
    paths = [
      "/layouts/{layout}",
      "/kits/{base}",
      "/tolerances/{add(root, "/tolerances", super_for_win)}",
    ]
    (at, now) = each((0, "404 200 200"), (1, "200 404 200"), (2, "200 200 404"))
    expect_kept(repeatable(root, "DELETE", paths[at]), 204, was: "200 200 200", now, () => {
      paths.map(path => "{anonymous().get(path).status()}").join(" ")
    })
  })
}

// Every route

// A tolerance is nobody's, so it's defined before the customers come. The access test would take
// one that's made in a customer's set-up to be theirs.
fn with_tolerance(scenario: fn()) {
  with_server(() => {
    _ = add(log_in("root"), "/tolerances", super_for_win)
    scenario()
  })
}

fn set_up_customer(name: Str) -> Customer {
  password = "{name} password"
  expect password_change(sign_up_as("vendor", name), password, password).send().status() == 200
  (owner, spare) = (log_in(name), log_in(name))
  layout =
    pad.replace("Pad", name).replace(`"width":1,"row":"R1"`, `"width":1,"height":1,"row":"R1"`)
  layout_id = add(owner, "/layouts", layout)
  expect owner.put("/layouts/{layout_id}", layout).status() == 200
  kit = base_kit.replace("Base", name)
  kit_id = add(owner, "/kits", kit)
  expect owner.put("/kits/{kit_id}", kit).status() == 200
  tolerance_id = anonymous().get("/tolerances").text_at("items.0.id")
  expect ask(owner, layout_id, [kit_id], tolerances: [tolerance_id]).status() == 200
  set_id = add(owner, "/me/sets", set_json("Esc*2", name))
  expect ask(owner, layout_id, [kit_id], sets: [set_id]).status() == 200
  expect correct(owner, set_id, "Esc*3", name).status() == 200
  copy_id = add(owner, "/me/sets", copy_json(kit_id))
  expect owner.put("/me/sets/{copy_id}", copy_json(kit_id)).status() == 200
  defaults: List<(Text, Text)> = [("space", "whole"), ("corner", "blocker")]
  whole = build_json(layout_id, [set_id, copy_id], [tolerance_id, tolerance_id], defaults, name)
  _ = add(owner, "/me/builds", whole)
  escape_id = add(owner, "/layouts", layout_json("Esc"))
  _ = add(owner, "/me/builds", build_json(escape_id, [set_id], [tolerance_id], name: name))
  Customer {
    people: [owner],
    staff: [log_in("root")],
    staff_only: ["/members/*", "POST PUT DELETE /tolerances/*"],
    leavers: [(spare, spare.new_request("POST", "/logout", ""))],
  }
}

// Anyone may read the whole catalog. A plan's `sets` are private, which scenes above test.
const public_reads: List<access_test.Exception> = [
  :shared("GET /layouts"),
  :shared("GET /layouts/:id"),
  :shared("POST /layouts/:id/arrangement"),
  :shared("POST /layouts/:id/plan"),
  :shared("GET /kits"),
  :shared("GET /kits/:id"),
  :shared("GET /tolerances/*"),
  :shared_input("POST /me/sets", "kit"),
  :shared_input("PUT /me/sets/:id", "kit"),
  :shared_input("POST /me/builds", "layout"),
]

test "no route lets one member change what's another's" with scenarios {
  set_time_limit(5m)
  access_test.run(with_tolerance, set_up_customer, public_reads)
}

test "no sequence of requests breaks a rule" (seed: request_search.Seed) with scenarios {
  set_time_limit(120s)
  request_search.run(with_tolerance, seed, set_up_customer)
}
