// Listing, editing and withdrawing a kit.
import tasks
import server/scenarios { anonymous, wait }
import ./bodies { base_kit, kit_json, pad, win_kit }
import ./replies { refusal }
import ./steps {
  add, ask, expect_kept, log_in, repeatable, set_role, sign_up, sign_up_as, with_server,
}

test "a vendor lists a kit, and only they change its price" with scenarios {
  with_server(() => {
    (vi, rival) = (sign_up_as("vendor", "vi"), sign_up_as("vendor", "rival"))
    expect sign_up("ann").post("/kits", base_kit).status() == 403
    path = "/kits/{add(vi, "/kits", base_kit)}"
    expect anonymous().get(path).int_at("caps.0.quantity") == 2

    expect rival.put(path, base_kit).status() == 403 and rival.delete(path).status() == 403
    expect vi.put(path, base_kit.replace("80.50", "75")).status() == 200
    expect anonymous().get("/kits").json_at("items.0.price") == "75.00"
  })
}

test "a kit that was read can be sent back only without its id and owner" with scenarios {
  with_server(() => {
    root = log_in("root")
    path = "/kits/{add(root, "/kits", kit_json("A", "5.00"))}"
    shown = root.get(path)
    var edited = shown.body.replace(`"price":5.00`, `"price":6.00`)
    refused = root.put(path, edited)
    expect refusal(refused) == "400 unknown_name" and refused.text_at("field") == "id"
    expect root.get(path).body == shown.body

    for name in ["id", "owner"] {
      edited = edited.replace("\"{name}\":{shown.json_at(name)},", "")
    }

    expect root.put(path, edited).status() == 200 and root.get(path).json_at("price") == "6.00"
  })
}

test "a former vendor can withdraw a kit, but not edit it" with scenarios {
  with_server(() => {
    vi = sign_up_as("vendor", "vi")
    path = "/kits/{add(vi, "/kits", base_kit)}"
    expect set_role(log_in("root"), vi, "member") == 204
    expect vi.put(path, base_kit).status() == 403 and vi.delete(path).status() == 204
    expect vi.get(path).status() == 404
  })
}

test "a kit with an impossible price or quantity is refused" with scenarios {
  with_server(() => {
    (good, bad) = each(("80.50", "-1"), ("80.50", "80.505"), (":2}", ":0}"), (":2}", ":499}"))
    expect sign_up_as("vendor", "vi").post("/kits", base_kit.replace(good, bad)).status() == 400
  })
}

test "an edit that's still arriving when its vendor is demoted isn't saved" with scenarios {
  with_server(() => {
    (vi, root) = (sign_up_as("vendor", "vi"), log_in("root"))
    path = "/kits/{add(vi, "/kits", base_kit)}"

    // After 3 s, the library checks the sign-in again, and drops the request before its handler.
    (delay, status) = each((2s, 403), (4s, 503))
    (edited, demoted) = tasks.all(
      () => vi.with_slow_body(delay).put(path, base_kit.replace("80.50", "1")),
      () => {
        wait(1s)
        set_role(root, vi, "member")
      },
    )
    expect demoted == 204 and edited.status() == status
    expect anonymous().get(path).json_at("price") == "80.50"
  })
}

test "whatever fails, an acknowledged price is the one in the next plan" with scenarios {
  with_server(() => {
    vi = sign_up_as("vendor", "vi")
    layout = add(vi, "/layouts", pad)
    (base, win) = (add(vi, "/kits", base_kit), add(vi, "/kits", win_kit))
    cheaper = base_kit.replace("80.50", "70")
    change = repeatable(vi, "PUT", "/kits/{base}", cheaper)
    expect_kept(change, 200, was: "86.50", now: "76.00", () => {
      ask(vi, layout, [base, win]).json_at("total")
    })
  })
}
