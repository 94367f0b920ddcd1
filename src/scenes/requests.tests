// What the routes have in common: limits on requests, repeats, pages and deletions.
import tasks
import server/scenarios { TestClient, anonymous, stored_rows, wait }
import ./bodies { base_kit, kit_json, layout_json, numbers, pad, super_for_win, tolerance_json }
import ./replies { ids_in }
import ./setups { Catalog, with_catalog }
import ./steps {
  add, ask, expect_kept, log_in, repeatable, send_twice, sign_up, sign_up_as, with_server,
}

test "a body has at most 1 MiB" with scenarios {
  with_server(() => {
    (size, status) = each((1_048_576, 201), (1_048_577, 413))
    expect log_in("root").post("/layouts", layout_json("A").pad_end(size)).status() == status
  })
}

// Calls `meanwhile` while the member has this many plans open, and expects each to be answered.
fn while_asking(member: TestClient, catalog: Catalog, count: Size, meanwhile: concurrent fn()) {
  slow = member.with_slow_body(4s)
  (plans, _) = tasks.all(
    () => tasks.map_index(count, _ => ask(slow, catalog.pad, [catalog.base])),
    () => {
      wait(1s)
      meanwhile()
    },
  )
  expect plans.all(plan => plan.status() == 200)
}

test "an account's 17th request at once gets 429, and nobody else's does" with scenarios {
  with_catalog(catalog => {
    Catalog { ann, bob, base, .. } = catalog
    (other_session, layouts) = (log_in("ann"), ids_in(ann.get("/layouts")))
    while_asking(ann, catalog, 15, () => { expect ask(ann, catalog.pad, [base]).status() == 200 })
    while_asking(ann, catalog, 16, () => {
      expect ask(ann, catalog.pad, [base]).status() == 429
      expect other_session.post("/layouts", pad).status() == 429
      expect ask(bob, catalog.pad, [base]).status() == 200
      expect ann.get("/layouts").status() == 200  // A public route doesn't ask who is calling.
    })

    expect ask(ann, catalog.pad, [base]).status() == 200
    expect ids_in(ann.get("/layouts")) == layouts
  })
}

// All that the server keeps, including the library's own tables.
fn stored_bytes() -> Int { stored_rows().sum(row => row.key.size + row.value.size) }

test "saving one layout again and again doesn't take the room of many" with scenarios {
  with_server(() => {
    (ann, layout) = (sign_up("ann"), layout_json(numbers(300)))
    path = "/layouts/{add(ann, "/layouts", layout)}"
    with_one = stored_bytes()
    for i in 0..10 {
      expect ann.with_header("idempotency-key", "key-{i}").put(path, layout).status() == 200
    }

    expect stored_bytes() < 2 * with_one
  })
}

// Where each kind of thing is listed, and one that has `count` keys, caps or substitutions.
fn catalog_samples(count: Size) -> List<(Text, Text)> {
  labels = numbers(count)
  [
    ("/layouts", layout_json(labels)),
    ("/kits", kit_json(labels, "1")),
    ("/tolerances", tolerance_json(labels)),
  ]
}

type PartCount = Int where 1 <= it < 200

test "a write of any size can be repeated, and leaves little behind once its row is gone" (
  count: PartCount,
) with scenarios {
  with_server(() => {
    (root, kind) = (log_in("root"), each(0..catalog_samples(1).size))
    (list, body) = catalog_samples(count)[kind]
    when_empty = stored_bytes()

    created = send_twice(root, "POST", list, body)
    path = "{list}/{created.text_at("id")}"
    expect created.status() == 201 and created.body == root.get(path).body

    edited = send_twice(root, "PUT", path, catalog_samples(count + 1)[kind].1)
    expect edited.status() == 200 and edited.body == root.get(path).body
    expect edited.body != created.body
    reused = root.with_header("idempotency-key", "PUT").put(path, body)
    expect reused.status() == 409 and reused.text_at("error") == "key_reused"

    expect send_twice(root, "DELETE", path).status() == 204
    expect stored_bytes() <= when_empty + 3 * 1_000
  })
}

test "each list's pages have all of its rows, once each" with scenarios {
  with_server(() => {
    (root, (list, body)) = (log_in("root"), each(catalog_samples(1)))
    ids = List.filled_by(3, _ => add(root, list, body))
    first = anonymous().get("{list}?limit=2")
    last = anonymous().get("{list}?limit=2&from={first.text_at("next")}")
    expect ids_in(first) + ids_in(last) == ids and last.json_at("next") == "null"
  })
}

test "whatever fails, what was acknowledged as deleted stays deleted" with scenarios {
  set_time_limit(120s)
  with_server(() => {
    (root, vi) = (log_in("root"), sign_up_as("vendor", "vi"))
    (layout, base) = (add(vi, "/layouts", pad), add(vi, "/kits", base_kit))
    paths = [
      "/layouts/{layout}",
      "/kits/{base}",
      "/tolerances/{add(root, "/tolerances", super_for_win)}",
    ]
    (at, now) = each((0, "404 200 200"), (1, "200 404 200"), (2, "200 200 404"))
    expect_kept(repeatable(root, "DELETE", paths[at]), 204, was: "200 200 200", now, () => {
      paths.map(path => "{anonymous().get(path).status()}").join(" ")
    })
  })
}
