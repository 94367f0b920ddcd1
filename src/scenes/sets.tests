// Saving, listing and deleting a set.
import tasks
import server/scenarios
import ./bodies { copy_json, set_json }
import ./replies { ids_in, refusal }
import ./setups { Catalog, with_catalog }
import ./steps { add, repeatable, send_twice, sign_up, with_server }

test "a member saves a set, reads it and deletes it" with scenarios {
  with_server(() => {
    ann = sign_up("ann")
    created = send_twice(ann, "POST", "/me/sets", set_json("A*2 Shift"))
    id = created.text_at("id")
    summary = `{"id":"ID","name":"Mine"}`.replace("ID", id)
    expect created.status() == 201 and created.body == summary
    expect ann.get("/me/sets").json_at("items") == "[{summary}]"

    whole = `{"id":"ID","name":"Mine","caps":[`
      + `{"width":1.000,"height":1.000,"row":"R1","label":"A","quantity":2,"free":2},`
      + `{"width":1.750,"height":1.000,"row":"R1","label":"Shift","quantity":1,"free":1}]}`
    expect ann.get("/me/sets/{id}").body == whole.replace("ID", id)
    corrected = send_twice(ann, "PUT", "/me/sets/{id}", set_json("B"))
    expect corrected.status() == 200 and corrected.body == summary

    expect send_twice(ann, "DELETE", "/me/sets/{id}").status() == 204
    expect ann.get("/me/sets/{id}").status() == 404 and ann.delete("/me/sets/{id}").status() == 404
  })
}

test "a set copies a kit as it is now, and the copy can be repeated once the kit is gone"
    with scenarios {
  with_catalog(catalog => {
    Catalog { ann, val, base, .. } = catalog
    copying = repeatable(ann, "POST", "/me/sets", copy_json(base))
    created = copying.send()
    expect val.delete("/kits/{base}").status() == 204
    set = ann.get("/me/sets/{created.text_at("id")}")
    expect set.int_at("caps.size") == 3 and set.int_at("caps.0.quantity") == 2
    expect set.text_at("name") == "Mine" and set.text_at("caps.1.label") == "Super"

    expect copying.send().body == created.body
    refused = ann.post("/me/sets", copy_json(base))
    expect refusal(refused) == "422 unknown_kit" and refused.text_at("field") == "kit"
  })
}

test "a set takes a name, and either a kit or caps under a kit's rules" with scenarios {
  with_catalog(catalog => {
    Catalog { ann, base, .. } = catalog
    both = set_json("A").replace(`"caps"`, `"kit":"KIT","caps"`).replace("KIT", base)
    bad_caps = ["", "A ".repeat(501), "A*500 B", "A*0"].map(labels => set_json(labels))
    bad_names = ["", " Mine", "n".repeat(201)].map(name => set_json("A", name))
    for body in bad_caps + bad_names + [both, `{"name":"Mine"}`] {
      expect ann.post("/me/sets", body).status() == 400
    }

    expect ids_in(ann.get("/me/sets")).is_empty()
    expect ann.post("/me/sets", set_json("A ".repeat(500))).status() == 201
  })
}

test "a member has at most 50 sets, and lists just their own, a page at a time" with scenarios {
  with_server(() => {
    (ann, bo) = (sign_up("ann"), sign_up("bo"))
    ids = List.filled_by(49, _ => add(ann, "/me/sets", set_json("A")))
    replies = tasks.map_index(3, _ => ann.post("/me/sets", set_json("A")))
    expect replies.map(reply => reply.status()).sorted() == [201, 409, 409]

    bos = add(bo, "/me/sets", set_json("A"))
    first = ann.get("/me/sets?limit=49")
    last = ann.get("/me/sets?limit=49&from={first.text_at("next")}")
    expect ids_in(first) == ids and ids_in(last).size == 1 and last.json_at("next") == "null"
    expect ids_in(bo.get("/me/sets?from={first.text_at("next")}")) == [bos]

    expect ann.delete("/me/sets/{ids[0]}").status() == 204
    expect ann.post("/me/sets", set_json("A")).status() == 201
  })
}
