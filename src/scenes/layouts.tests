// Layouts and their arrangements.
import json
import tasks
import server/scenarios { anonymous }
import ./bodies { layout_json, pad }
import ./replies { refusal }
import ./steps { add, log_in, repeatable, send_at_once, sign_up, sign_up_as, with_server }

test "a member defines a layout, and a guest can't" with scenarios {
  with_server(() => {
    created = sign_up("ann").post("/layouts", pad)
    expect created.status() == 201
    expect created.text_at("name") == "Pad" and created.text_at("keys.1.label") == "Win"
    expect anonymous().post("/layouts", pad).status() == 401
  })
}

test "a key that makes no sense is refused, and the reply says which" with scenarios {
  with_server(() => {
    (good, bad, field) = each(
      ("1.25", "0", "keys[1].width"),
      ("1.25", "1.2501", "keys[1].width"),
      (`"x":1`, `"x":-1`, "keys[1].x"),
      ("Win", "Win ", "keys[1].label"),
      ("R1", "", "keys[0].row"),
    )
    refused = sign_up("ann").post("/layouts", pad.replace(good, bad))
    expect refused.status() == 400 and refused.text_at("field") == field
  })
}

test "anyone can browse the layouts, a page at a time" with scenarios {
  with_server(() => {
    ann = sign_up("ann")
    ids = ["a", "b", "c"].map(name => add(ann, "/layouts", pad.replace("Pad", name)))
    first = anonymous().get("/layouts?limit=2")
    expect first.int_at("items.size") == 2 and first.text_at("items.1.name") == "b"
    last = anonymous().get("/layouts?limit=2&from={first.text_at("next")}")
    expect last.text_at("items.0.id") == ids[2] and last.json_at("next") == "null"
    expect anonymous().get("/layouts/{ids[0]}").text_at("keys.0.label") == "Esc"
  })
}

test "only its designer edits or deletes a layout" with scenarios {
  with_server(() => {
    (ann, bo) = (sign_up("ann"), sign_up("bo"))
    path = "/layouts/{add(ann, "/layouts", pad)}"
    expect bo.put(path, pad).status() == 403 and bo.delete(path).status() == 403
    expect ann.put(path, pad.replace("Esc", "Tab")).status() == 200
    expect bo.get(path).text_at("keys.0.label") == "Tab"
    expect ann.delete(path).status() == 204
    expect ann.get(path).status() == 404 and ann.put(path, pad).status() == 404
  })
}

test "a moderator can take a layout down, but can't edit it" with scenarios {
  with_server(() => {
    path = "/layouts/{add(sign_up("ann"), "/layouts", pad)}"
    mo = sign_up_as("moderator", "mo")
    expect mo.put(path, pad).status() == 403 and mo.delete(path).status() == 204
  })
}

test "a layout whose keys overlap isn't saved" with scenarios {
  with_server(() => {
    ann = sign_up("ann")
    crowded = pad.replace(`"x":1,"y":0`, `"x":0.75,"y":0`)
    refused = ann.post("/layouts", crowded)
    expect refused.status() == 422 and refused.text_at("error") == "overlap"
    expect refused.text_at("message") == "the keys at (0.000, 0.000) and (0.750, 0.000) overlap"
    expect ann.get("/layouts").int_at("items.size") == 0

    path = "/layouts/{add(ann, "/layouts", pad)}"
    expect ann.put(path, crowded).status() == 422
    expect ann.get(path).json_at("keys.1.x") == "1.000"
  })
}

test "anyone can see an arrangement, unless its keys overlap" with scenarios {
  with_server(() => {
    path = "/layouts/{add(sign_up("ann"), "/layouts", pad)}/arrangement"
    expect anonymous().post(path, `{}`).int_at("keys.size") == 3
    expect anonymous().post(path, `{"choices":{"space":"split"}}`).int_at("keys.size") == 4

    clash = anonymous().post(path, `{"choices":{"space":"split","corner":"fn"}}`)
    expect clash.status() == 422 and clash.text_at("error") == "overlap"
    typo = anonymous().post(path, `{"choices":{"space":"spilt"}}`)
    expect typo.status() == 422 and typo.text_at("field") == "choices.space"
  })
}

test "a choice that overlaps another option's only one is saved, but can't be selected"
    with scenarios {
  with_server(() => {
    layout = `
      {"name":"Knobbed","keys":[{"x":0,"y":0,"width":1,"row":"R1","label":"Esc"}],
       "options":[
        {"name":"Knob","choices":[
          {"name":"Only","keys":[{"x":1,"y":0,"width":1,"row":"R1","label":"Mute"}]}]},
        {"name":"Shift","choices":[
          {"name":"Short","keys":[{"x":2,"y":0,"width":1,"row":"R1","label":"Shift"}]},
          {"name":"Long","keys":[{"x":1,"y":0,"width":2,"row":"R1","label":"Shift"}]}]}]}
      `
    path = "/layouts/{add(log_in("root"), "/layouts", layout)}/arrangement"
    expect anonymous().post(path, `{}`).int_at("keys.size") == 3
    expect refusal(anonymous().post(path, `{"choices":{"Shift":"Long"}}`)) == "422 overlap"
  })
}

test "a label has at most 64 bytes, however few characters that is" with scenarios {
  with_server(() => {
    (root, longest) = (log_in("root"), "\u{d6}".repeat(32))
    expect root.post("/layouts", layout_json(longest)).status() == 201
    refused = root.post("/layouts", layout_json("{longest}A"))
    expect refused.status() == 400 and refused.text_at("field") == "keys[0].label"
  })
}

test "a layout has at most 50 options, and an option 20 choices" with scenarios {
  with_server(() => {
    (option_count, choice_count, status) =
      each((50, 1, 201), (51, 1, 400), (1, 20, 201), (1, 21, 400))
    choices = List.filled_by(choice_count, at => {
      json.object().put("name", "{at}").raw("keys", "[]").finish()
    })

    options = List.filled_by(option_count, at => {
      json.object().put("name", "{at}").raw_list("choices", choices).finish()
    })

    expect log_in("root").post("/layouts", layout_json("A", options)).status() == status
  })
}

test "two options or two choices can't share a name" with scenarios {
  with_server(() => {
    (name, taken) = each(("corner", "space"), ("split", "whole"))
    expect sign_up("ann").post("/layouts", pad.replace(name, taken)).status() == 400
  })
}

test "an edit that races with two deletes never brings a layout back" with scenarios {
  with_server(() => {
    ann = sign_up("ann")
    path = "/layouts/{add(ann, "/layouts", pad)}"
    (edit_it, delete_it) = (ann.new_request("PUT", path, pad), ann.new_request("DELETE", path, ""))
    statuses = send_at_once([edit_it, delete_it, delete_it]).map(reply => reply.status())

    expect statuses[1..].sorted() == [204, 404]
    expect ann.get(path).status() == 404
  })
}

test "only one of several requests gets a member's last layout" with scenarios {
  with_server(() => {
    ann = sign_up("ann")
    ids = List.filled_by(199, _ => add(ann, "/layouts", pad))
    replies = tasks.map_index(3, _ => ann.post("/layouts", pad))
    expect replies.map(reply => reply.status()).sorted() == [201, 409, 409]

    // At the quota she can still edit and delete, and it's hers alone.
    expect sign_up("bo").post("/layouts", pad).status() == 201
    expect ann.put("/layouts/{ids[0]}", pad).status() == 200
    expect ann.delete("/layouts/{ids[0]}").status() == 204
    expect ann.post("/layouts", pad).status() == 201
  })
}

test "whatever fails, an acknowledged layout is kept and a retry doesn't save it twice"
    with scenarios {
  with_server(() => {
    ann = sign_up("ann")
    calls = ["a", "b", "c"].map(key => repeatable(ann, "POST", "/layouts", pad, key))
    replies = simulate(() => tasks.map_index(3, i => calls[i].send()))
    saved = ann.get("/layouts")
    for reply in replies {
      if reply.end is :status(201) { expect saved.contains(reply.text_at("id")) }
    }

    retries = tasks.map_index(3, i => calls[i].send())
    expect retries.all(reply => reply.status() == 201)
    expect ann.get("/layouts").int_at("items.size") == 3
  })
}
