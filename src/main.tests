// These tests run the real server on a simulated network, disk and clock.
import json
import tasks
import server/access_test { Customer }
import server/request_search
import server/scenarios { Reply, TestClient, anonymous, stored_rows, wait }
import ./scenes/bodies {
  base_kit, build_json, copy_json, kit_json, layout_json, pad, set_json, super_for_win,
}
import ./scenes/replies { expect_in_use, ids_in, outcome, placed, refusal }
import ./scenes/setups { Catalog, with_builder, with_catalog }
import ./scenes/steps {
  add, ask, correct, expect_kept, free_in, log_in, own_rows, password_change, repeatable,
  restart_after_kill, send_at_once, send_twice, sign_up, sign_up_as, with_server,
}

// Builds

test "of a build and its set's deletion at once, just one succeeds" with scenarios {
  with_builder((ann, one) => {
    set = add(ann, "/me/sets", set_json("A"))
    replies = send_at_once([
      ann.new_request("POST", "/me/builds", build_json(one, [set])),
      ann.new_request("DELETE", "/me/sets/{set}", ""),
    ])
    if replies[0].status() == 201 {
      expect_in_use(replies[1], replies[..1])
      expect free_in(ann, set) == [0]
    } else {
      expect refusal(replies[0]) == "422 unknown_set" and replies[1].status() == 204
      expect ids_in(ann.get("/me/builds")).is_empty()
    }
  })
}

// Correcting a set

// The set's name and lines, as in "Mine: A*2 B*1".
fn contents(member: TestClient, set: Str) -> Text {
  shown = member.get("/me/sets/{set}")
  lines = List.filled_by(shown.int_at("caps.size"), at => {
    "{shown.text_at("caps.{at}.label")}*{shown.int_at("caps.{at}.quantity")}"
  })

  "{shown.text_at("name")}: {lines.join(" ")}"
}

test "a member corrects a mistyped width, and no longer has to buy that cap" with scenarios {
  with_catalog(catalog => {
    Catalog { ann, mods, .. } = catalog
    mistyped = set_json("A B Shift", "Drawr").replace("1.750", "1.5")
    set = add(ann, "/me/sets", mistyped)
    expect outcome(ask(ann, catalog.trio, [mods], sets: [set])) == "15.00 {mods}"

    corrected = correct(ann, set, "Shift A B", "Drawer")
    summary = json.object().put("id", set).put("name", "Drawer").finish()
    expect corrected.status() == 200 and corrected.body == summary
    expect ann.get("/me/sets").json_at("items") == "[{summary}]"

    plan = ask(ann, catalog.trio, [mods], sets: [set])
    expect outcome(plan) == "0.00" and placed(plan) == [1, 2, 0].map(line => "set {set} {line} []")
  })
}

test "caps that a correction drops are in no later plan or build" with scenarios {
  with_catalog(catalog => {
    Catalog { ann, duo, .. } = catalog
    set = add(ann, "/me/sets", set_json("A*3 B"))
    expect correct(ann, set, "A").status() == 200
    expect contents(ann, set) == "Mine: A*1" and free_in(ann, set) == [1]
    expect outcome(ask(ann, duo, sets: [set])) == "missing B"
    expect refusal(ann.post("/me/builds", build_json(duo, [set]))) == "409 not_covered"
  })
}

test "spares can be added to a set that a build draws on" with scenarios {
  with_catalog(catalog => {
    ann = catalog.ann
    set = add(ann, "/me/sets", set_json("A"))
    path = "/me/builds/{add(ann, "/me/builds", build_json(catalog.one, [set]))}"
    before = ann.get(path).body
    expect correct(ann, set, "A*2 B").status() == 200 and free_in(ann, set) == [1, 1]
    expect ann.post("/me/builds", build_json(catalog.duo, [set])).status() == 201
    expect free_in(ann, set) == [0, 0] and ann.get(path).body == before
  })
}

test "a correction copies a kit as it is now, and outlasts it and a kill" with scenarios {
  with_catalog(catalog => {
    Catalog { ann, val, alphas, .. } = catalog
    set = add(ann, "/me/sets", set_json("Shift"))
    copying = repeatable(ann, "PUT", "/me/sets/{set}", copy_json(alphas))
    corrected = copying.send()
    expect corrected.status() == 200 and contents(ann, set) == "Mine: A*1 B*1"

    expect val.put("/kits/{alphas}", kit_json("C", "40")).status() == 200
    expect val.delete("/kits/{alphas}").status() == 204
    restart_after_kill()
    expect contents(ann, set) == "Mine: A*1 B*1" and copying.send().body == corrected.body
  })
}

test "a correction is refused as a new set is, and only its owner may make one" with scenarios {
  with_catalog(catalog => {
    ann = catalog.ann
    set = add(ann, "/me/sets", set_json("A"))
    (path, good) = ("/me/sets/{set}", set_json("B"))
    before = ann.get(path).body
    for (body, expected) in [
      (
        good.replace(`"caps"`, `"kit":"KIT","caps"`).replace("KIT", catalog.alphas),
        "400 bad_request",
      ),
      (json.object().put("name", "Mine").finish(), "400 bad_request"),
      (good.replace(`"name":"Mine",`, ""), "400 bad_request"),
      (set_json(""), "400 bad_request"),
      (set_json("A ".repeat(501)), "400 bad_request"),
      (set_json("A*500 B"), "400 bad_request"),
      (copy_json("gone"), "422 unknown_kit"),
    ] {
      refused = ann.put(path, body)
      expect refusal(refused) == expected and refused.body == ann.post("/me/sets", body).body
    }

    for other in [catalog.bob, catalog.mo, log_in("root")] {
      expect other.put(path, good).status() == 404 and ids_in(other.get("/me/sets")).is_empty()
    }

    expect anonymous().put(path, good).status() == 401
    expect ["gone", "0".repeat(4_000)].all(id => correct(ann, id, "B").status() == 404)
    expect correct(ann, "0".repeat(10_000), "B").status() == 414  // as on any route
    expect ids_in(ann.get("/me/sets")) == [set] and ann.get(path).body == before
  })
}

test "a correction works at the quota, and its repeat doesn't undo a later one" with scenarios {
  with_server(() => {
    ann = sign_up("ann")
    sets = List.filled_by(50, _ => add(ann, "/me/sets", set_json("Shift")))
    with_key = ann.with_header("idempotency-key", "key")
    first = correct(with_key, sets[0], "A", "First")
    expect first.status() == 200 and correct(ann, sets[0], "B", "Second").status() == 200

    repeat = correct(with_key, sets[0], "A", "First")
    expect repeat.status() == 200 and repeat.body == first.body
    expect contents(ann, sets[0]) == "Second: B*1" and ids_in(ann.get("/me/sets?limit=60")) == sets
  })
}

test "a correction can't drop or change a cap until its build is deleted" with scenarios {
  with_catalog(catalog => {
    ann = catalog.ann
    set = add(ann, "/me/sets", set_json("A*3 B"))
    builds = [catalog.one, catalog.duo].map(layout => {
      "/me/builds/{add(ann, "/me/builds", build_json(layout, [set], [catalog.blanks]))}"
    })

    (path, kept) = ("/me/sets/{set}", set_json("A*3 B", "Renamed"))
    before = (builds + [path]).map(shown => ann.get(shown).body)
    for body in [
      set_json("A*3", "Renamed"),
      set_json("B A", "Renamed"),
      set_json("A B", "Renamed"),
      set_json("A*3 _", "Renamed"),
      kept.replace("1.000", "1.25"),
      kept.replace(`"row"`, `"height":2,"row"`),
      kept.replace("R1", "R2"),
      copy_json(catalog.alphas, "Renamed"),
    ] {
      expect refusal(ann.put(path, body)) == "409 in_use"
    }

    expect (builds + [path]).map(shown => ann.get(shown).body) == before
    expect correct(ann, set, "A*2 B").status() == 200 and free_in(ann, set) == [0, 0]
    expect ann.delete(builds[1]).status() == 204
    expect correct(ann, set, "A").status() == 200 and free_in(ann, set) == [0]
  })
}

fn add_build(member: TestClient, name: Str, labels: Str, sets: [Text]) -> Reply {
  layout = add(member, "/layouts", layout_json(labels))
  member.post("/me/builds", build_json(layout, sets, name: name))
}

test "in_use names the builds in the way, and only to their owner" with scenarios {
  with_server(() => {
    (ann, root) = (sign_up("ann"), log_in("root"))
    expect add_build(root, "Root's", "A B", [add(root, "/me/sets", set_json("A B"))]).status()
      == 201
    (mine, other) = (add(ann, "/me/sets", set_json("A*2 B C")), add(ann, "/me/sets", set_json("D")))
    desk = add_build(ann, "Desk", "A", [mine])
    travel = add_build(ann, "Travel", "B", [mine])
    spare = add_build(ann, "Spare", "A", [mine])
    expect add_build(ann, "Pad", "D", [mine, other]).status() == 201

    path = "/me/sets/{mine}"
    before = [path, "/me/builds"].map(shown => ann.get(shown).body)
    expect_in_use(correct(ann, mine, "A B"), [desk, spare])
    expect_in_use(correct(ann, mine, "A*2 C"), [travel])
    expect_in_use(ann.delete(path), [desk, travel, spare])
    for refused in [correct(root, mine, "A B"), correct(root, mine, "A*2 C"), root.delete(path)] {
      expect refused.status() == 404 and not refused.contains("builds")
    }

    // A refusal doesn't use up its key.
    with_key = ann.with_header("idempotency-key", "key")
    expect_in_use(correct(with_key, mine, "A B"), [desk, spare])
    expect [path, "/me/builds"].map(shown => ann.get(shown).body) == before
    expect ann.delete("/me/builds/{spare.text_at("id")}").status() == 204
    expect correct(with_key, mine, "A B").status() == 200
  })
}

test "in_use names a build once, and not for the same cap from another set" with scenarios {
  with_server(() => {
    ann = sign_up("ann")
    (mine, other) = (add(ann, "/me/sets", set_json("A A B C")), add(ann, "/me/sets", set_json("A")))
    desk = add_build(ann, "Desk", "A A B", [mine])
    travel = add_build(ann, "Travel", "A C", [mine, other])
    expect_in_use(correct(ann, mine, "C"), [desk])
    expect_in_use(ann.delete("/me/sets/{mine}"), [desk, travel])
  })
}

test "in_use names 50 builds with the longest names, with an idempotency-key or without"
    with scenarios {
  with_server(() => {
    ann = sign_up("ann")
    set = add(ann, "/me/sets", set_json("A*50"))
    builds = List.filled_by(50, at => add_build(ann, (50 - at).zero_pad(200), "A", [set]))
    expect ids_in(ann.get("/me/builds")) == builds.map(build => build.text_at("id"))
    with_key = ann.with_header("idempotency-key", "key")
    for client in [ann, with_key, with_key] {
      expect_in_use(client.delete("/me/sets/{set}"), builds)
      expect_in_use(correct(client, set, "A*49"), builds)
    }
  })
}

test "builds keep their caps as lines are moved, dropped, split and merged" with scenarios {
  with_catalog(catalog => {
    Catalog { ann, one, duo, .. } = catalog
    (set, other) =
      (add(ann, "/me/sets", set_json("C A*2 B")), add(ann, "/me/sets", set_json("Shift")))
    paths = [catalog.trio, one].map(layout => {
      "/me/builds/{add(ann, "/me/builds", build_json(layout, [set, other]))}"
    })

    // The lines are those of Trio's A and B, and of One's A.
    for (labels, lines, free) in [
      ("B C A*2", [2, 0, 2], "[0, 1, 0]"),
      ("B A*2", [1, 0, 1], "[0, 0]"),
      ("B A A*2", [1, 0, 2], "[0, 0, 1]"),
      ("C B A A", [3, 1, 2], "[1, 0, 0, 0]"),
      ("A*2 B A A", [3, 1, 2], "[2, 0, 0, 0]"),
      ("A*2 B", [0, 1, 0], "[0, 0]"),
    ] {
      expect correct(ann, set, labels).status() == 200 and "{free_in(ann, set)}" == free
      mine = lines.map(line => "set {set} {line} []")
      expect paths.flat_map(path => placed(ann.get(path)))
        == [mine[0], mine[1], "set {other} 0 []", mine[2]]
      expect refusal(ann.post("/me/builds", build_json(duo, [set]))) == "409 not_covered"
    }

    expect outcome(ask(ann, duo, sets: [set])) == "missing A B"
    expect ann.delete(paths[0]).status() == 204 and free_in(ann, set) == [1, 1]
  })
}

test "a build keeps its stand-in when a correction adds the cap that it wanted" with scenarios {
  with_catalog(catalog => {
    ann = catalog.ann
    set = add(ann, "/me/sets", set_json("_"))
    path = "/me/builds/{add(ann, "/me/builds", build_json(catalog.one, [set], [catalog.blanks]))}"
    before = ann.get(path).body
    expect catalog.mo.delete("/tolerances/{catalog.blanks}").status() == 204
    expect catalog.bob.delete("/layouts/{catalog.one}").status() == 204

    expect refusal(correct(ann, set, "A")) == "409 in_use"
    expect correct(ann, set, "A _").status() == 200 and free_in(ann, set) == [1, 0]
    expect ann.get(path).body == before.replace(`"line":0`, `"line":1`)
  })
}

test "of a build and a correction that drops its cap, just one succeeds" with scenarios {
  with_builder((ann, one) => {
    set = add(ann, "/me/sets", set_json("A"))
    replies = send_at_once([
      ann.new_request("POST", "/me/builds", build_json(one, [set])),
      ann.new_request("PUT", "/me/sets/{set}", set_json("B")),
    ])
    seen = "{contents(ann, set)} {free_in(ann, set)}"
    if replies[0].status() == 201 {
      expect_in_use(replies[1], replies[..1])
      expect seen == "Mine: A*1 [0]"
    } else {
      expect refusal(replies[0]) == "409 not_covered" and replies[1].status() == 200
      expect seen == "Mine: B*1 [1]"
    }
  })
}

test "a build that races with two reorderings ends up on its cap's line" with scenarios {
  with_builder((ann, one) => {
    set = add(ann, "/me/sets", set_json("A B"))
    replies = send_at_once([
      ann.new_request("POST", "/me/builds", build_json(one, [set])),
      ann.new_request("PUT", "/me/sets/{set}", set_json("B A", "First")),
      ann.new_request("PUT", "/me/sets/{set}", set_json("C B A", "Second")),
    ])
    expect replies.map(reply => reply.status()) == [201, 200, 200]
    expect set_and_line(ann, set, replies[0].text_at("id")) is "First: B*1 A*1 [1, 0] 1"
      | "Second: C*1 B*1 A*1 [1, 1, 0] 2"
  })
}

// The set's contents, what's free in it, and the line of the build's first cap.
fn set_and_line(member: TestClient, set: Str, build: Str) -> Text {
  line = member.get("/me/builds/{build}").int_at("assignments.0.cap.line")
  "{contents(member, set)} {free_in(member, set)} {line}"
}

test "a correction that races with a deletion never brings a set back" with scenarios {
  with_server(() => {
    ann = sign_up("ann")
    path = "/me/sets/{add(ann, "/me/sets", set_json("A"))}"
    (deleted, too_late) = [(path, 404), ("/me", 401)][each(0, 1)]
    replies = send_at_once([
      ann.new_request("PUT", path, set_json("B")),
      ann.new_request("DELETE", deleted, ""),
    ])
    wait(5s)
    expect [200, too_late].has(replies[0].status()) and replies[1].status() == 204
    expect own_rows() == 0
  })
}

// Limits

// Calls `meanwhile` while the member has this many plans open, and expects each to be answered.
fn while_asking(member: TestClient, catalog: Catalog, count: Size, meanwhile: concurrent fn()) {
  slow = member.with_slow_body(4s)
  (plans, _) = tasks.all(
    () => tasks.map_index(count, _ => ask(slow, catalog.pad, [catalog.base])),
    () => {
      wait(1s)
      meanwhile()
    },
  )
  expect plans.all(plan => plan.status() == 200)
}

test "an account's 17th request at once gets 429, and nobody else's does" with scenarios {
  with_catalog(catalog => {
    Catalog { ann, bob, base, .. } = catalog
    (other_session, layouts) = (log_in("ann"), ids_in(ann.get("/layouts")))
    while_asking(ann, catalog, 15, () => { expect ask(ann, catalog.pad, [base]).status() == 200 })
    while_asking(ann, catalog, 16, () => {
      expect ask(ann, catalog.pad, [base]).status() == 429
      expect other_session.post("/layouts", pad).status() == 429
      expect ask(bob, catalog.pad, [base]).status() == 200
      expect ann.get("/layouts").status() == 200  // A public route doesn't ask who is calling.
    })

    expect ask(ann, catalog.pad, [base]).status() == 200
    expect ids_in(ann.get("/layouts")) == layouts
  })
}

// All that the server keeps, including the library's own tables.
fn stored_bytes() -> Int { stored_rows().sum(row => row.key.size + row.value.size) }

// That many different labels, as in "0 1 2".
fn numbers(count: Size) -> Text { List.filled_by(count, at => "{at}").join(" ") }

test "saving one layout again and again doesn't take the room of many" with scenarios {
  with_server(() => {
    (ann, layout) = (sign_up("ann"), layout_json(numbers(300)))
    path = "/layouts/{add(ann, "/layouts", layout)}"
    with_one = stored_bytes()
    for i in 0..10 {
      expect ann.with_header("idempotency-key", "key-{i}").put(path, layout).status() == 200
    }

    expect stored_bytes() < 2 * with_one
  })
}

// Where each kind of thing is listed, and one that has `count` keys, caps or substitutions.
fn catalog_samples(count: Size) -> List<(Text, Text)> {
  labels = numbers(count)
  substitutions = labels.words().map(label => json.object().put("cap", label).finish())
  [
    ("/layouts", layout_json(labels)),
    ("/kits", kit_json(labels, "1")),
    ("/tolerances", json.object().put("name", "Any").raw_list("labels", substitutions).finish()),
  ]
}

type PartCount = Int where 1 <= it < 200

test "a write of any size can be repeated, and leaves little behind once its row is gone" (
  count: PartCount,
) with scenarios {
  with_server(() => {
    (root, kind) = (log_in("root"), each(0..catalog_samples(1).size))
    (list, body) = catalog_samples(count)[kind]
    when_empty = stored_bytes()

    created = send_twice(root, "POST", list, body)
    path = "{list}/{created.text_at("id")}"
    expect created.status() == 201 and created.body == root.get(path).body

    edited = send_twice(root, "PUT", path, catalog_samples(count + 1)[kind].1)
    expect edited.status() == 200 and edited.body == root.get(path).body
    expect edited.body != created.body
    reused = root.with_header("idempotency-key", "PUT").put(path, body)
    expect reused.status() == 409 and reused.text_at("error") == "key_reused"

    expect send_twice(root, "DELETE", path).status() == 204
    expect stored_bytes() <= when_empty + 3 * 1_000
  })
}

test "each list's pages have all of its rows, once each" with scenarios {
  with_server(() => {
    (root, (list, body)) = (log_in("root"), each(catalog_samples(1)))
    ids = List.filled_by(3, _ => add(root, list, body))
    first = anonymous().get("{list}?limit=2")
    last = anonymous().get("{list}?limit=2&from={first.text_at("next")}")
    expect ids_in(first) + ids_in(last) == ids and last.json_at("next") == "null"
  })
}

// Faults

test "whatever fails, what was acknowledged as deleted stays deleted" with scenarios {
  set_time_limit(120s)
  with_server(() => {
    (root, vi) = (log_in("root"), sign_up_as("vendor", "vi"))
    (layout, base) = (add(vi, "/layouts", pad), add(vi, "/kits", base_kit))
    paths = [
      "/layouts/{layout}",
      "/kits/{base}",
      "/tolerances/{add(root, "/tolerances", super_for_win)}",
    ]
    (at, now) = each((0, "404 200 200"), (1, "200 404 200"), (2, "200 200 404"))
    expect_kept(repeatable(root, "DELETE", paths[at]), 204, was: "200 200 200", now, () => {
      paths.map(path => "{anonymous().get(path).status()}").join(" ")
    })
  })
}

test "whatever fails, a correction is saved with its builds' lines or not at all" with scenarios {
  set_time_limit(120s)
  with_builder((ann, one) => {
    set = add(ann, "/me/sets", set_json("A"))
    build = add(ann, "/me/builds", build_json(one, [set]))
    change = repeatable(ann, "PUT", "/me/sets/{set}", set_json("B A*2", "Drawer"))
    expect_kept(change, 200, was: "Mine: A*1 [0] 0", now: "Drawer: B*1 A*2 [1, 1] 1", () => {
      set_and_line(ann, set, build)
    })
  })
}

// Every route

// A tolerance is nobody's, so it's defined before the customers come. The access test would take
// one that's made in a customer's set-up to be theirs.
fn with_tolerance(scenario: fn()) {
  with_server(() => {
    _ = add(log_in("root"), "/tolerances", super_for_win)
    scenario()
  })
}

fn set_up_customer(name: Str) -> Customer {
  password = "{name} password"
  expect password_change(sign_up_as("vendor", name), password, password).send().status() == 200
  (owner, spare) = (log_in(name), log_in(name))
  layout =
    pad.replace("Pad", name).replace(`"width":1,"row":"R1"`, `"width":1,"height":1,"row":"R1"`)
  layout_id = add(owner, "/layouts", layout)
  expect owner.put("/layouts/{layout_id}", layout).status() == 200
  kit = base_kit.replace("Base", name)
  kit_id = add(owner, "/kits", kit)
  expect owner.put("/kits/{kit_id}", kit).status() == 200
  tolerance_id = anonymous().get("/tolerances").text_at("items.0.id")
  expect ask(owner, layout_id, [kit_id], tolerances: [tolerance_id]).status() == 200
  set_id = add(owner, "/me/sets", set_json("Esc*2", name))
  expect ask(owner, layout_id, [kit_id], sets: [set_id]).status() == 200
  expect correct(owner, set_id, "Esc*3", name).status() == 200
  copy_id = add(owner, "/me/sets", copy_json(kit_id))
  expect owner.put("/me/sets/{copy_id}", copy_json(kit_id)).status() == 200
  defaults: List<(Text, Text)> = [("space", "whole"), ("corner", "blocker")]
  whole = build_json(layout_id, [set_id, copy_id], [tolerance_id, tolerance_id], defaults, name)
  _ = add(owner, "/me/builds", whole)
  escape_id = add(owner, "/layouts", layout_json("Esc"))
  _ = add(owner, "/me/builds", build_json(escape_id, [set_id], [tolerance_id], name: name))
  Customer {
    people: [owner],
    staff: [log_in("root")],
    staff_only: ["/members/*", "POST PUT DELETE /tolerances/*"],
    leavers: [(spare, spare.new_request("POST", "/logout", ""))],
  }
}

// Anyone may read the whole catalog. A plan's `sets` are private, which scenes above test.
const public_reads: List<access_test.Exception> = [
  :shared("GET /layouts"),
  :shared("GET /layouts/:id"),
  :shared("POST /layouts/:id/arrangement"),
  :shared("POST /layouts/:id/plan"),
  :shared("GET /kits"),
  :shared("GET /kits/:id"),
  :shared("GET /tolerances/*"),
  :shared_input("POST /me/sets", "kit"),
  :shared_input("PUT /me/sets/:id", "kit"),
  :shared_input("POST /me/builds", "layout"),
]

test "no route lets one member change what's another's" with scenarios {
  set_time_limit(5m)
  access_test.run(with_tolerance, set_up_customer, public_reads)
}

test "no sequence of requests breaks a rule" (seed: request_search.Seed) with scenarios {
  set_time_limit(120s)
  request_search.run(with_tolerance, seed, set_up_customer)
}
