// The refusal of a correction or a deletion that would lose a cap that a build holds.
import server/scenarios { Reply, TestClient }
import ./bodies { build_json, copy_json, layout_json, set_json }
import ./replies { expect_in_use, ids_in, refusal }
import ./setups { with_builder, with_catalog }
import ./steps { add, contents, correct, free_in, log_in, send_at_once, sign_up, with_server }

test "a correction can't drop or change a cap until its build is deleted" with scenarios {
  with_catalog(catalog => {
    ann = catalog.ann
    set = add(ann, "/me/sets", set_json("A*3 B"))
    builds = [catalog.one, catalog.duo].map(layout => {
      "/me/builds/{add(ann, "/me/builds", build_json(layout, [set], [catalog.blanks]))}"
    })

    (path, kept) = ("/me/sets/{set}", set_json("A*3 B", "Renamed"))
    before = (builds + [path]).map(shown => ann.get(shown).body)
    for body in [
      set_json("A*3", "Renamed"),
      set_json("B A", "Renamed"),
      set_json("A B", "Renamed"),
      set_json("A*3 _", "Renamed"),
      kept.replace("1.000", "1.25"),
      kept.replace(`"row"`, `"height":2,"row"`),
      kept.replace("R1", "R2"),
      copy_json(catalog.alphas, "Renamed"),
    ] {
      expect refusal(ann.put(path, body)) == "409 in_use"
    }

    expect (builds + [path]).map(shown => ann.get(shown).body) == before
    expect correct(ann, set, "A*2 B").status() == 200 and free_in(ann, set) == [0, 0]
    expect ann.delete(builds[1]).status() == 204
    expect correct(ann, set, "A").status() == 200 and free_in(ann, set) == [0]
  })
}

fn add_build(member: TestClient, name: Str, labels: Str, sets: [Text]) -> Reply {
  layout = add(member, "/layouts", layout_json(labels))
  member.post("/me/builds", build_json(layout, sets, name: name))
}

test "in_use names the builds in the way, and only to their owner" with scenarios {
  with_server(() => {
    (ann, root) = (sign_up("ann"), log_in("root"))
    expect add_build(root, "Root's", "A B", [add(root, "/me/sets", set_json("A B"))]).status()
      == 201
    (mine, other) = (add(ann, "/me/sets", set_json("A*2 B C")), add(ann, "/me/sets", set_json("D")))
    desk = add_build(ann, "Desk", "A", [mine])
    travel = add_build(ann, "Travel", "B", [mine])
    spare = add_build(ann, "Spare", "A", [mine])
    expect add_build(ann, "Pad", "D", [mine, other]).status() == 201

    path = "/me/sets/{mine}"
    before = [path, "/me/builds"].map(shown => ann.get(shown).body)
    expect_in_use(correct(ann, mine, "A B"), [desk, spare])
    expect_in_use(correct(ann, mine, "A*2 C"), [travel])
    expect_in_use(ann.delete(path), [desk, travel, spare])
    for refused in [correct(root, mine, "A B"), correct(root, mine, "A*2 C"), root.delete(path)] {
      expect refused.status() == 404 and not refused.contains("builds")
    }

    // A refusal doesn't use up its key.
    with_key = ann.with_header("idempotency-key", "key")
    expect_in_use(correct(with_key, mine, "A B"), [desk, spare])
    expect [path, "/me/builds"].map(shown => ann.get(shown).body) == before
    expect ann.delete("/me/builds/{spare.text_at("id")}").status() == 204
    expect correct(with_key, mine, "A B").status() == 200
  })
}

test "in_use names a build once, and not for the same cap from another set" with scenarios {
  with_server(() => {
    ann = sign_up("ann")
    (mine, other) = (add(ann, "/me/sets", set_json("A A B C")), add(ann, "/me/sets", set_json("A")))
    desk = add_build(ann, "Desk", "A A B", [mine])
    travel = add_build(ann, "Travel", "A C", [mine, other])
    expect_in_use(correct(ann, mine, "C"), [desk])
    expect_in_use(ann.delete("/me/sets/{mine}"), [desk, travel])
  })
}

test "in_use names 50 builds with the longest names, with an idempotency-key or without"
    with scenarios {
  with_server(() => {
    ann = sign_up("ann")
    set = add(ann, "/me/sets", set_json("A*50"))
    builds = List.filled_by(50, at => add_build(ann, (50 - at).zero_pad(200), "A", [set]))
    expect ids_in(ann.get("/me/builds")) == builds.map(build => build.text_at("id"))
    with_key = ann.with_header("idempotency-key", "key")
    for client in [ann, with_key, with_key] {
      expect_in_use(client.delete("/me/sets/{set}"), builds)
      expect_in_use(correct(client, set, "A*49"), builds)
    }
  })
}

test "of a build and a correction that drops its cap, just one succeeds" with scenarios {
  with_builder((ann, one) => {
    set = add(ann, "/me/sets", set_json("A"))
    replies = send_at_once([
      ann.new_request("POST", "/me/builds", build_json(one, [set])),
      ann.new_request("PUT", "/me/sets/{set}", set_json("B")),
    ])
    seen = "{contents(ann, set)} {free_in(ann, set)}"
    if replies[0].status() == 201 {
      expect_in_use(replies[1], replies[..1])
      expect seen == "Mine: A*1 [0]"
    } else {
      expect refusal(replies[0]) == "409 not_covered" and replies[1].status() == 200
      expect seen == "Mine: B*1 [1]"
    }
  })
}

test "of a build and its set's deletion at once, just one succeeds" with scenarios {
  with_builder((ann, one) => {
    set = add(ann, "/me/sets", set_json("A"))
    replies = send_at_once([
      ann.new_request("POST", "/me/builds", build_json(one, [set])),
      ann.new_request("DELETE", "/me/sets/{set}", ""),
    ])
    if replies[0].status() == 201 {
      expect_in_use(replies[1], replies[..1])
      expect free_in(ann, set) == [0]
    } else {
      expect refusal(replies[0]) == "422 unknown_set" and replies[1].status() == 204
      expect ids_in(ann.get("/me/builds")).is_empty()
    }
  })
}
