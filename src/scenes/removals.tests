// Leaving, and being removed by staff.
import server/scenarios { anonymous, day, wait }
import ../access { Role }
import ./bodies { base_kit, build_json, credentials, pad, set_json, super_for_win, win_kit }
import ./setups { Catalog, with_builder, with_catalog }
import ./steps {
  add, ask, expect_kept, gave_live_token, log_in, login_status, own_rows, path_of, repeatable,
  restart_after_kill, restart_after_power_loss, send_at_once, sign_up, sign_up_as, with_server,
}

// Leaving

test "an old session needs the password to delete the account" with scenarios {
  with_server(() => {
    ann = sign_up("ann")
    wait(day)
    expect ann.delete("/me").status() == 403
    expect ann.call("DELETE", "/me", `{"password":"ann password"}`).status() == 204
  })
}

test "a member's layouts and kits go when they leave" with scenarios {
  with_server(() => {
    vi = sign_up_as("vendor", "vi")
    paths = ["/layouts/{add(vi, "/layouts", pad)}", "/kits/{add(vi, "/kits", base_kit)}"]
    expect vi.delete("/me").status() == 204
    wait(1m)
    expect paths.all(path => anonymous().get(path).status() == 404)
  })
}

test "a moderator's tolerances stay when they leave" with scenarios {
  with_server(() => {
    mo = sign_up_as("moderator", "mo")
    path = "/tolerances/{add(mo, "/tolerances", super_for_win)}"
    expect mo.delete("/me").status() == 204
    wait(1m)
    expect anonymous().get(path).status() == 200
  })
}

test "a kit that's listed as its vendor leaves doesn't outlast them" with scenarios {
  with_server(() => {
    vi = sign_up_as("vendor", "vi")
    (list, leave) = (vi.new_request("POST", "/kits", base_kit), vi.new_request("DELETE", "/me", ""))
    statuses = send_at_once([list, leave, list]).map(reply => reply.status())

    wait(5s)
    expect statuses is [201 | 401, 204, 201 | 401]
    expect anonymous().get("/kits").int_at("items.size") == 0
  })
}

test "a set or a build that races with its owner's leaving doesn't outlast them" with scenarios {
  with_builder((ann, one) => {
    set = add(ann, "/me/sets", set_json("A"))
    replies = send_at_once([
      ann.new_request("POST", "/me/builds", build_json(one, [set])),
      ann.new_request("DELETE", "/me", ""),
      ann.new_request("POST", "/me/sets", set_json("A")),
    ])
    wait(5s)
    expect replies.map(reply => reply.status()) is [201 | 401, 204, 201 | 401] and own_rows() == 0
  })
}

test "whatever fails, a member who leaves goes with all of their rows, or stays with them"
    with scenarios {
  with_server(() => {
    vi = sign_up_as("vendor", "vi")
    layout = add(vi, "/layouts", pad)
    (base, win) = (add(vi, "/kits", base_kit), add(vi, "/kits", win_kit))
    reply = simulate(() => vi.delete("/me"))
    restart_after_power_loss()
    wait(1m)
    paths = ["/layouts/{layout}", "/kits/{base}", "/kits/{win}"]
    seen = (vi.get("/me").status(), paths.map(path => anonymous().get(path).status()))
    expect seen == (401, [404, 404, 404])
      or (seen == (200, [200, 200, 200]) and reply.end is not :status(204))
  })
}

// Being removed

test "an account is removed only by staff who outrank it" with scenarios {
  with_server(() => {
    (own, theirs) = (each(Role.all), each(Role.all))
    (caller, other) = (sign_up_as(own.name, "caller"), sign_up_as(theirs.name, "other"))
    expect anonymous().delete(path_of(other)).status() == 401
    expect caller.delete(path_of(caller)).status() == 403
    expect caller.delete("/members/nobody").status()
      == if own is :moderator | :admin { 404 } else { 403 }

    outranks = (own, theirs) is (:moderator | :admin, :member | :vendor) | (:admin, :moderator)
    seen = (caller.delete(path_of(other)).status(), other.get("/me").status())
    expect seen == if outranks { (204, 401) } else { (403, 200) }
  })
}

test "a removed vendor is shut out at once, her rows go despite a kill, and her name is free"
    with scenarios {
  with_server(() => {
    (mo, val, ann) = (sign_up_as("moderator", "mo"), sign_up_as("vendor", "val"), sign_up("ann"))
    (layout, kit) = (add(val, "/layouts", pad), add(val, "/kits", base_kit))
    (anns_layout, account) = (add(ann, "/layouts", pad), path_of(val))
    expect mo.delete(account).status() == 204
    if each(true, false) { restart_after_kill() }
    expect val.get("/me").status() == 401 and login_status("val", "val password") == 401

    restart_after_kill()
    wait(3s)
    expect ann.get("/layouts/{layout}").status() == 404 and ann.get("/kits/{kit}").status() == 404
    expect ann.get("/layouts/{anns_layout}").status() == 200
    plan = ask(ann, anns_layout, [kit])
    expect plan.status() == 422 and plan.text_at("error") == "unknown_kit"

    namesake = sign_up("val")
    expect path_of(namesake) != account and namesake.get("/me").text_at("role") == "member"
    expect mo.delete(account).status() == 404 and val.get("/me").status() == 401
  })
}

test "a removed moderator's tolerance can still be read and used" with scenarios {
  with_catalog(catalog => {
    Catalog { val, mo, base, super_for_win: tolerance, .. } = catalog
    expect log_in("root").delete(path_of(mo)).status() == 204
    wait(1m)
    expect anonymous().get("/tolerances/{tolerance}").status() == 200
    expect ask(val, catalog.pad, [base], tolerances: [tolerance]).text_at("result") == "covered"
  })
}

test "a kit or a login that races with its account's removal doesn't outlast it" with scenarios {
  with_server(() => {
    (root, val) = (log_in("root"), sign_up_as("vendor", "val"))
    calls = [
      val.new_request("POST", "/kits", base_kit),
      root.new_request("DELETE", path_of(val), ""),
      anonymous().new_request("POST", "/login", credentials("val", "val password")),
    ]
    replies = send_at_once(calls)
    expect replies.map(reply => reply.status()) is [201 | 401, 204, 200 | 401]
    expect not gave_live_token(replies[2])
    wait(3s)
    expect anonymous().get("/kits").int_at("items.size") == 0
  })
}

test "a moderator can't remove someone who has just become their equal" with scenarios {
  with_server(() => {
    (root, mo, ann) = (log_in("root"), sign_up_as("moderator", "mo"), sign_up("ann"))
    calls = [
      mo.new_request("DELETE", path_of(ann), ""),
      root.new_request("PUT", "{path_of(ann)}/role", `{"role":"moderator"}`),
    ]
    statuses = send_at_once(calls).map(reply => reply.status())
    expect (statuses, ann.get("/me").status()) is ([204, 404], 401) | ([403, 204], 200)
  })
}

test "whatever fails, an acknowledged removal holds, and takes just that account's rows"
    with scenarios {
  set_time_limit(120s)
  with_server(() => {
    (root, vi) = (log_in("root"), sign_up_as("vendor", "vi"))
    (layout, base) = (add(vi, "/layouts", pad), add(vi, "/kits", base_kit))
    paths = ["/layouts/{layout}", "/kits/{base}", "/kits/{add(root, "/kits", win_kit)}"]
    removal = repeatable(root, "DELETE", path_of(vi))
    expect_kept(
      removal,
      204,
      was: "200 200 [200, 200, 200]",
      now: "401 401 [404, 404, 200]",
      () => {
        (by_token, by_password) = (vi.get("/me").status(), login_status("vi", "vi password"))
        wait(5s)
        "{by_token} {by_password} {paths.map(path => anonymous().get(path).status())}"
      },
    )
  })
}
