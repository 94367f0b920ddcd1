// Builds, and the caps that they hold.
import json
import server/scenarios { TestClient, anonymous, wait }
import ./bodies { build_json, copy_json, kit_json, layout_json, set_json }
import ./replies { expect_in_use, ids_in, outcome, placed, refusal }
import ./setups { Catalog, with_builder, with_catalog }
import ./steps {
  add, ask, correct, expect_kept, free_in, log_in, own_rows, path_of, repeatable,
  restart_after_kill, send_at_once, sign_up, sign_up_as, with_server,
}

test "a build holds its caps until it's deleted, and a plan holds none" with scenarios {
  with_catalog(catalog => {
    Catalog { ann, duo, alphas, .. } = catalog
    set = add(ann, "/me/sets", set_json("A*2 B"))
    plan = ask(ann, duo, [catalog.gift], sets: [set])
    expect outcome(plan) == "0.00" and free_in(ann, set) == [2, 1]

    created = ann.post("/me/builds", build_json(duo, [set]))
    id = created.text_at("id")
    summary = json.object().put("id", id).put("name", "Desk").finish()
    expect created.status() == 201 and created.body == summary
    expect ann.get("/me/builds").json_at("items") == "[{summary}]"
    expect ann.get("/me/builds/{id}").body
      == `{"id":"ID","name":"Desk","layout":"DUO","assignments":CAPS}`
        .replace("ID", id)
        .replace("DUO", duo)
        .replace("CAPS", plan.json_at("assignments"))
    expect free_in(ann, set) == [1, 0]

    expect outcome(ask(ann, duo, sets: [set])) == "missing B"
    expect outcome(ask(ann, duo, [alphas], sets: [set])) == "40.00 {alphas}"
    expect refusal(ann.post("/me/builds", build_json(duo, [set]))) == "409 not_covered"
    expect refusal(ann.delete("/me/sets/{set}")) == "409 in_use" and free_in(ann, set) == [1, 0]

    expect ann.delete("/me/builds/{id}").status() == 204 and free_in(ann, set) == [2, 1]
    expect ann.delete("/me/builds/{id}").status() == 404
    expect ann.delete("/me/sets/{set}").status() == 204
  })
}

test "a build takes the closest cap, and isn't rearranged to make room" with scenarios {
  with_catalog(catalog => {
    Catalog { ann, one, blanks, .. } = catalog
    set = add(ann, "/me/sets", set_json("A _"))
    path = "/me/builds/{add(ann, "/me/builds", build_json(one, [set], [blanks]))}"
    first = ann.get(path)
    expect placed(first) == ["set {set} 0 []"]
    expect refusal(ann.post("/me/builds", build_json(one, [set]))) == "409 not_covered"

    second = ann.get("/me/builds/{add(ann, "/me/builds", build_json(one, [set], [blanks]))}")
    expect placed(second) == [`set ID 1 ["label"]`.replace("ID", set)]
    expect ann.get(path).body == first.body
  })
}

test "a build draws on several sets, and one that it didn't need can be deleted" with scenarios {
  with_catalog(catalog => {
    ann = catalog.ann
    sets = ["C B", "C", "A*3"].map(labels => add(ann, "/me/sets", set_json(labels)))
    build = ann.get("/me/builds/{add(ann, "/me/builds", build_json(catalog.duo, sets))}")
    expect placed(build) == ["set {sets[2]} 0 []", "set {sets[0]} 1 []"]
    expect sets.map(set => free_in(ann, set)) == [[1, 0], [1], [2]]
    expect sets.map(set => ann.delete("/me/sets/{set}").status()) == [409, 204, 409]
  })
}

test "each copy of a kit has to become a set before a build can use it" with scenarios {
  with_server(() => {
    root = log_in("root")
    board = add(root, "/layouts", layout_json("A A"))
    one = add(root, "/kits", kit_json("A", "5"))
    expect outcome(ask(root, board, [one, one])) == "10.00 {one} {one}"

    first = add(root, "/me/sets", copy_json(one))
    expect refusal(root.post("/me/builds", build_json(board, [first]))) == "409 not_covered"
    expect outcome(ask(root, board, [one, one], sets: [first])) == "5.00 {one}"

    second = add(root, "/me/sets", copy_json(one))
    desk = root.post("/me/builds", build_json(board, [first, second]))
    expect desk.status() == 201
    for set in [first, second] { expect_in_use(root.delete("/me/sets/{set}"), [desk]) }
  })
}

// A board whose keys all differ, and for each key a set or a kit at 1.00 that has just its cap.
data Scattered { board: Text, sets: List<Text>, kits: List<Text> }

fn scatter(vendor: TestClient, set_count: Size, kit_count: Size) -> Scattered {
  labels = List.filled_by(set_count + kit_count, at => "K{at}")
  Scattered {
    board: add(vendor, "/layouts", layout_json(labels.join(" "))),
    sets: labels[..set_count].map(label => add(vendor, "/me/sets", set_json(label))),
    kits: labels[set_count..].map(label => add(vendor, "/kits", kit_json(label, "1"))),
  }
}

test "eight sets and the eight kits that a plan buys make a build" with scenarios {
  with_server(() => {
    ann = sign_up_as("vendor", "ann")
    Scattered { board, sets, kits } = scatter(ann, 8, 8)
    expect outcome(ask(ann, board, kits, sets)) == "8.00 {kits.join(" ")}"

    all = sets + kits.map(kit => add(ann, "/me/sets", copy_json(kit)))
    plan = ask(ann, board, sets: all)
    expect plan.status() == 200 and outcome(plan) == "0.00"
    expect ask(ann, board, kits, sets: all[..9]).status() == 400

    too_many = all + [add(ann, "/me/sets", set_json("A"))]
    expect ann.post("/me/builds", build_json(board, too_many)).status() == 400
    expect ann.post("/me/builds", build_json(board, all)).status() == 201
    expect all.all(set => free_in(ann, set) == [0])
  })
}

test "any plan that's given can be built, and one is given for up to 16 kits and sets"
    with scenarios {
  set_time_limit(120s)
  with_server(() => {
    (root, set_count, kit_count) = (log_in("root"), each(0..=16), each(1..=9))
    Scattered { board, sets, kits } = scatter(root, set_count, kit_count)
    plan = ask(root, board, kits, sets)
    if plan.status() == 200 {
      bought = List.filled_by(plan.int_at("kits.size"), at => {
        add(root, "/me/sets", copy_json(plan.text_at("kits.{at}.id")))
      })

      expect root.post("/me/builds", build_json(board, sets + bought)).status() == 201
    }

    expect plan.status() == if kit_count <= 8 and set_count + kit_count <= 16 { 200 } else { 400 }
  })
}

test "a build is refused as a plan is, but for an unknown layout" with scenarios {
  with_catalog(catalog => {
    Catalog { ann, one, .. } = catalog
    sets = List.filled_by(17, _ => add(ann, "/me/sets", set_json("A")))
    (set, options) = (sets[..1], catalog.pad)
    for (body, expected, field) in [
      (build_json(one, []), "400 bad_request", "sets"),
      (build_json(one, sets), "400 bad_request", "sets"),
      (build_json(one, [sets[0], sets[0]]), "400 bad_request", "sets"),
      (build_json(one, set, name: "Desk "), "400 bad_request", "name"),
      (build_json("gone", set), "422 unknown_layout", "layout"),
      (build_json(one, [sets[0], "gone"]), "422 unknown_set", "sets[1]"),
      (build_json(one, set, ["gone"]), "422 unknown_tolerance", "tolerances[0]"),
      (build_json(one, set, choices: [("space", "split")]), "422 unknown_option", "choices.space"),
      (
        build_json(options, set, choices: [("space", "spilt")]),
        "422 unknown_choice",
        "choices.space",
      ),
    ] {
      refused = ann.post("/me/builds", body)
      expect refusal(refused) == expected and refused.text_at("field") == field
    }

    clash = build_json(options, set, choices: [("space", "split"), ("corner", "fn")])
    expect refusal(ann.post("/me/builds", clash)) == "422 overlap"
    expect ids_in(ann.get("/me/builds")).is_empty()
  })
}

test "a member has at most 50 builds, and one that's refused holds nothing" with scenarios {
  with_catalog(catalog => {
    ann = catalog.ann
    set = add(ann, "/me/sets", set_json("A*60"))
    body = build_json(catalog.one, [set])
    ids = List.filled_by(50, _ => add(ann, "/me/builds", body))
    expect ann.post("/me/builds", body).status() == 409 and free_in(ann, set) == [10]

    first = ann.get("/me/builds?limit=30")
    expect ids_in(first) + ids_in(ann.get("/me/builds?from={first.text_at("next")}")) == ids
    expect ann.delete("/me/builds/{ids[0]}").status() == 204
    expect ann.post("/me/builds", body).status() == 201
  })
}

test "a set and a build outlast their kit, layout and tolerance, and a kill" with scenarios {
  with_catalog(catalog => {
    Catalog { ann, bob, val, duo, alphas, blanks, .. } = catalog
    set = add(ann, "/me/sets", copy_json(alphas))
    paths = [
      "/me/sets/{set}",
      "/me/builds/{add(ann, "/me/builds", build_json(duo, [set], [blanks]))}",
    ]
    before = paths.map(path => ann.get(path).body)

    expect val.put("/kits/{alphas}", kit_json("C", "40")).status() == 200
    expect val.delete("/kits/{alphas}").status() == 204
    expect bob.put("/layouts/{duo}", layout_json("C D")).status() == 200
    expect bob.delete("/layouts/{duo}").status() == 204
    expect catalog.mo.delete("/tolerances/{blanks}").status() == 204
    restart_after_kill()

    expect paths.map(path => ann.get(path).body) == before and free_in(ann, set) == [0, 0]
    expect ann.delete(paths[1]).status() == 204 and free_in(ann, set) == [1, 1]
  })
}

// The member has no set or build, and can't reach this set or this build.
fn expect_shut_out(member: TestClient, layout: Str, set: Str, build: Str) {
  for path in ["/me/sets/{set}", "/me/builds/{build}"] {
    expect member.get(path).status() == 404 and member.delete(path).status() == 404
  }

  expect correct(member, set, "A*3").status() == 404
  expect refusal(ask(member, layout, sets: [set])) == "422 unknown_set"
  expect refusal(member.post("/me/builds", build_json(layout, [set]))) == "422 unknown_set"
  expect ["/me/sets", "/me/builds"].all(list => ids_in(member.get(list)).is_empty())
}

test "sets and builds are private, even from staff, and go with their account" with scenarios {
  with_catalog(catalog => {
    Catalog { ann, one, .. } = catalog
    set = add(ann, "/me/sets", set_json("A*2"))
    build = add(ann, "/me/builds", build_json(one, [set]))
    for other in [catalog.bob, catalog.mo, log_in("root")] {
      expect_shut_out(other, one, set, build)
    }

    for (list, id, body) in [
      ("/me/sets", set, set_json("A")),
      ("/me/builds", build, build_json(one, [set])),
    ] {
      (guest, path) = (anonymous(), "{list}/{id}")
      replies = [guest.get(list), guest.post(list, body), guest.get(path), guest.delete(path)]
      expect replies.all(reply => reply.status() == 401)
    }

    bobs = add(catalog.bob, "/me/sets", set_json("A"))
    _ = add(catalog.bob, "/me/builds", build_json(one, [bobs]))
    expect free_in(ann, set) == [1] and own_rows() == 4

    is_removed = each(true, false)
    expect (if is_removed { catalog.mo.delete(path_of(ann)) } else { ann.delete("/me") }).status()
      == 204
    expect_shut_out(sign_up("ann"), one, set, build)
    wait(5s)
    expect free_in(catalog.bob, bobs) == [0] and own_rows() == 2
  })
}

test "of ten builds at once, as many are saved as there are caps for" with scenarios {
  set_time_limit(120s)
  with_builder((ann, one) => {
    (labels, count) = each(("A", 1), ("A A*2", 3))
    set = add(ann, "/me/sets", set_json(labels))
    build = ann.new_request("POST", "/me/builds", build_json(one, [set]))
    refused = send_at_once(List.filled(10, build)).filter(reply => reply.status() != 201)
    expect refused.map(refusal) == List.filled(10 - count, "409 not_covered")
    expect ids_in(ann.get("/me/builds")).size == count and free_in(ann, set).all(free => free == 0)
  })
}

test "a repeated build is saved once, even if it took the last cap" with scenarios {
  with_builder((ann, one) => {
    (labels, left) = each(("A*2", 1), ("A", 0))
    set = add(ann, "/me/sets", set_json(labels))
    build = repeatable(ann, "POST", "/me/builds", build_json(one, [set]))
    var replies = send_at_once([build, build])
    expect ann.delete("/layouts/{one}").status() == 204
    replies.push(build.send())
    expect replies.all(reply => reply.status() == 201 and reply.body == replies[0].body)
    expect free_in(ann, set) == [left]
  })
}

test "builds that had to search again can still be repeated" with scenarios {
  with_builder((ann, one) => {
    set = add(ann, "/me/sets", set_json("A A A A"))
    builds = ["a", "b", "c"].map(key => {
      repeatable(ann, "POST", "/me/builds", build_json(one, [set]), key)
    })

    replies = send_at_once(builds)
    expect replies.all(reply => reply.status() == 201)
    expect builds.map(build => build.send().body) == replies.map(reply => reply.body)
    expect free_in(ann, set).sum() == 1
  })
}

test "whatever fails, an acknowledged set or build is kept once, or stays deleted" with scenarios {
  set_time_limit(120s)
  with_server(() => {
    ann = sign_up("ann")
    one = add(ann, "/layouts", layout_json("A"))
    (set, spare) = (add(ann, "/me/sets", set_json("A*3")), add(ann, "/me/sets", set_json("B")))
    build = add(ann, "/me/builds", build_json(one, [set]))
    (change, acknowledged, now) = [
      (repeatable(ann, "POST", "/me/sets", set_json("C")), 201, "3 1 [2]"),
      (repeatable(ann, "DELETE", "/me/sets/{spare}"), 204, "1 1 [2]"),
      (repeatable(ann, "POST", "/me/builds", build_json(one, [set])), 201, "2 2 [1]"),
      (repeatable(ann, "DELETE", "/me/builds/{build}"), 204, "2 0 [3]"),
    ][each(0..4)]
    expect_kept(change, acknowledged, was: "2 1 [2]", now, () => {
      "{ids_in(ann.get("/me/sets")).size} {ids_in(ann.get("/me/builds")).size} {free_in(ann, set)}"
    })
  })
}
