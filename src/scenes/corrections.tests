// Correcting a set.
import json
import server/scenarios { TestClient, anonymous, wait }
import ./bodies { build_json, copy_json, kit_json, set_json }
import ./replies { ids_in, outcome, placed, refusal }
import ./setups { Catalog, with_builder, with_catalog }
import ./steps {
  add, ask, contents, correct, expect_kept, free_in, log_in, own_rows, repeatable,
  restart_after_kill, send_at_once, sign_up, with_server,
}

// The set's contents, what's free in it, and the line of the build's first cap.
fn set_and_line(member: TestClient, set: Str, build: Str) -> Text {
  line = member.get("/me/builds/{build}").int_at("assignments.0.cap.line")
  "{contents(member, set)} {free_in(member, set)} {line}"
}

test "a member corrects a mistyped width, and no longer has to buy that cap" with scenarios {
  with_catalog(catalog => {
    Catalog { ann, mods, .. } = catalog
    mistyped = set_json("A B Shift", "Drawr").replace("1.750", "1.5")
    set = add(ann, "/me/sets", mistyped)
    expect outcome(ask(ann, catalog.trio, [mods], sets: [set])) == "15.00 {mods}"

    corrected = correct(ann, set, "Shift A B", "Drawer")
    summary = json.object().put("id", set).put("name", "Drawer").finish()
    expect corrected.status() == 200 and corrected.body == summary
    expect ann.get("/me/sets").json_at("items") == "[{summary}]"

    plan = ask(ann, catalog.trio, [mods], sets: [set])
    expect outcome(plan) == "0.00" and placed(plan) == [1, 2, 0].map(line => "set {set} {line} []")
  })
}

test "caps that a correction drops are in no later plan or build" with scenarios {
  with_catalog(catalog => {
    Catalog { ann, duo, .. } = catalog
    set = add(ann, "/me/sets", set_json("A*3 B"))
    expect correct(ann, set, "A").status() == 200
    expect contents(ann, set) == "Mine: A*1" and free_in(ann, set) == [1]
    expect outcome(ask(ann, duo, sets: [set])) == "missing B"
    expect refusal(ann.post("/me/builds", build_json(duo, [set]))) == "409 not_covered"
  })
}

test "spares can be added to a set that a build draws on" with scenarios {
  with_catalog(catalog => {
    ann = catalog.ann
    set = add(ann, "/me/sets", set_json("A"))
    path = "/me/builds/{add(ann, "/me/builds", build_json(catalog.one, [set]))}"
    before = ann.get(path).body
    expect correct(ann, set, "A*2 B").status() == 200 and free_in(ann, set) == [1, 1]
    expect ann.post("/me/builds", build_json(catalog.duo, [set])).status() == 201
    expect free_in(ann, set) == [0, 0] and ann.get(path).body == before
  })
}

test "a correction copies a kit as it is now, and outlasts it and a kill" with scenarios {
  with_catalog(catalog => {
    Catalog { ann, val, alphas, .. } = catalog
    set = add(ann, "/me/sets", set_json("Shift"))
    copying = repeatable(ann, "PUT", "/me/sets/{set}", copy_json(alphas))
    corrected = copying.send()
    expect corrected.status() == 200 and contents(ann, set) == "Mine: A*1 B*1"

    expect val.put("/kits/{alphas}", kit_json("C", "40")).status() == 200
    expect val.delete("/kits/{alphas}").status() == 204
    restart_after_kill()
    expect contents(ann, set) == "Mine: A*1 B*1" and copying.send().body == corrected.body
  })
}

test "a correction is refused as a new set is, and only its owner may make one" with scenarios {
  with_catalog(catalog => {
    ann = catalog.ann
    set = add(ann, "/me/sets", set_json("A"))
    (path, good) = ("/me/sets/{set}", set_json("B"))
    before = ann.get(path).body
    for (body, expected) in [
      (
        good.replace(`"caps"`, `"kit":"KIT","caps"`).replace("KIT", catalog.alphas),
        "400 bad_request",
      ),
      (json.object().put("name", "Mine").finish(), "400 bad_request"),
      (good.replace(`"name":"Mine",`, ""), "400 bad_request"),
      (set_json(""), "400 bad_request"),
      (set_json("A ".repeat(501)), "400 bad_request"),
      (set_json("A*500 B"), "400 bad_request"),
      (copy_json("gone"), "422 unknown_kit"),
    ] {
      refused = ann.put(path, body)
      expect refusal(refused) == expected and refused.body == ann.post("/me/sets", body).body
    }

    for other in [catalog.bob, catalog.mo, log_in("root")] {
      expect other.put(path, good).status() == 404 and ids_in(other.get("/me/sets")).is_empty()
    }

    expect anonymous().put(path, good).status() == 401
    expect ["gone", "0".repeat(4_000)].all(id => correct(ann, id, "B").status() == 404)
    expect correct(ann, "0".repeat(10_000), "B").status() == 414  // as on any route
    expect ids_in(ann.get("/me/sets")) == [set] and ann.get(path).body == before
  })
}

test "a correction works at the quota, and its repeat doesn't undo a later one" with scenarios {
  with_server(() => {
    ann = sign_up("ann")
    sets = List.filled_by(50, _ => add(ann, "/me/sets", set_json("Shift")))
    with_key = ann.with_header("idempotency-key", "key")
    first = correct(with_key, sets[0], "A", "First")
    expect first.status() == 200 and correct(ann, sets[0], "B", "Second").status() == 200

    repeat = correct(with_key, sets[0], "A", "First")
    expect repeat.status() == 200 and repeat.body == first.body
    expect contents(ann, sets[0]) == "Second: B*1" and ids_in(ann.get("/me/sets?limit=60")) == sets
  })
}

test "builds keep their caps as lines are moved, dropped, split and merged" with scenarios {
  with_catalog(catalog => {
    Catalog { ann, one, duo, .. } = catalog
    (set, other) =
      (add(ann, "/me/sets", set_json("C A*2 B")), add(ann, "/me/sets", set_json("Shift")))
    paths = [catalog.trio, one].map(layout => {
      "/me/builds/{add(ann, "/me/builds", build_json(layout, [set, other]))}"
    })

    // The lines are those of Trio's A and B, and of One's A.
    for (labels, lines, free) in [
      ("B C A*2", [2, 0, 2], "[0, 1, 0]"),
      ("B A*2", [1, 0, 1], "[0, 0]"),
      ("B A A*2", [1, 0, 2], "[0, 0, 1]"),
      ("C B A A", [3, 1, 2], "[1, 0, 0, 0]"),
      ("A*2 B A A", [3, 1, 2], "[2, 0, 0, 0]"),
      ("A*2 B", [0, 1, 0], "[0, 0]"),
    ] {
      expect correct(ann, set, labels).status() == 200 and "{free_in(ann, set)}" == free
      mine = lines.map(line => "set {set} {line} []")
      expect paths.flat_map(path => placed(ann.get(path)))
        == [mine[0], mine[1], "set {other} 0 []", mine[2]]
      expect refusal(ann.post("/me/builds", build_json(duo, [set]))) == "409 not_covered"
    }

    expect outcome(ask(ann, duo, sets: [set])) == "missing A B"
    expect ann.delete(paths[0]).status() == 204 and free_in(ann, set) == [1, 1]
  })
}

test "a build keeps its stand-in when a correction adds the cap that it wanted" with scenarios {
  with_catalog(catalog => {
    ann = catalog.ann
    set = add(ann, "/me/sets", set_json("_"))
    path = "/me/builds/{add(ann, "/me/builds", build_json(catalog.one, [set], [catalog.blanks]))}"
    before = ann.get(path).body
    expect catalog.mo.delete("/tolerances/{catalog.blanks}").status() == 204
    expect catalog.bob.delete("/layouts/{catalog.one}").status() == 204

    expect refusal(correct(ann, set, "A")) == "409 in_use"
    expect correct(ann, set, "A _").status() == 200 and free_in(ann, set) == [1, 0]
    expect ann.get(path).body == before.replace(`"line":0`, `"line":1`)
  })
}

test "a build that races with two reorderings ends up on its cap's line" with scenarios {
  with_builder((ann, one) => {
    set = add(ann, "/me/sets", set_json("A B"))
    replies = send_at_once([
      ann.new_request("POST", "/me/builds", build_json(one, [set])),
      ann.new_request("PUT", "/me/sets/{set}", set_json("B A", "First")),
      ann.new_request("PUT", "/me/sets/{set}", set_json("C B A", "Second")),
    ])
    expect replies.map(reply => reply.status()) == [201, 200, 200]
    expect set_and_line(ann, set, replies[0].text_at("id")) is "First: B*1 A*1 [1, 0] 1"
      | "Second: C*1 B*1 A*1 [1, 1, 0] 2"
  })
}

test "a correction that races with a deletion never brings a set back" with scenarios {
  with_server(() => {
    ann = sign_up("ann")
    path = "/me/sets/{add(ann, "/me/sets", set_json("A"))}"
    (deleted, too_late) = [(path, 404), ("/me", 401)][each(0, 1)]
    replies = send_at_once([
      ann.new_request("PUT", path, set_json("B")),
      ann.new_request("DELETE", deleted, ""),
    ])
    wait(5s)
    expect [200, too_late].has(replies[0].status()) and replies[1].status() == 204
    expect own_rows() == 0
  })
}

test "whatever fails, a correction is saved with its builds' lines or not at all" with scenarios {
  set_time_limit(120s)
  with_builder((ann, one) => {
    set = add(ann, "/me/sets", set_json("A"))
    build = add(ann, "/me/builds", build_json(one, [set]))
    change = repeatable(ann, "PUT", "/me/sets/{set}", set_json("B A*2", "Drawer"))
    expect_kept(change, 200, was: "Mine: A*1 [0] 0", now: "Drawer: B*1 A*2 [1, 1] 1", () => {
      set_and_line(ann, set, build)
    })
  })
}
