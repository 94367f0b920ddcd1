// Joining, logging in, and the list of members.
import json
import server/scenarios { anonymous, as_user }
import ./bodies { credentials }
import ./replies { refusal }
import ./setups { Person, sign_up_everyone }
import ./steps {
  gave_live_token, log_in, login_status, password_change, path_of, repeatable, restart_after_kill,
  set_role, sign_up, sign_up_as, with_server,
}

test "joining and logging in give the role by name, beside the account's other fields"
    with scenarios {
  with_server(() => {
    (name, role) = (each("zed", "zed@example.com"), each("member", "vendor", "moderator", "admin"))
    joined = anonymous().post("/join", credentials(name, "zed password"))
    expect set_role(log_in("root"), as_user("zed").with_login(joined), role) == 204
    logged_in = anonymous().post("/login", credentials(name, "zed password"))
    for (reply, shown) in [(joined, "member"), (logged_in, role)] {
      expected = json.object()
        .put("id", as_user("zed").with_login(reply).get("/me").text_at("id"))
        .put("name", name)
        .put("role", shown)
        .put("disabled", false)
        .put("invited", false)
        .put("guest", false)
        .put("unconfirmed", name.has('@'))
        .put("token", reply.text_at("token"))
      expect reply.status() == 200 and reply.body == expected.finish()
    }
  })
}

test "a name has up to 64 bytes and no stray space, and is taken in any case" with scenarios {
  with_server(() => {
    (name, expected) = each(
      ("ROOT", "409 taken"),
      ("root ", "400 bad_name"),
      ("ro\u{200b}ot", "400 bad_name"),
      ("n".repeat(65), "400 bad_name"),
    )
    expect refusal(anonymous().post("/join", credentials(name, "zed password"))) == expected
  })
}

test "the longest name joins as a member, and so does one that only looks like the admin's"
    with scenarios {
  with_server(() => {
    name = each("n".repeat(64), "r\u{43e}ot")
    joined = anonymous().post("/join", credentials(name, "zed password"))
    expect joined.status() == 200 and joined.text_at("role") == "member"
  })
}

test "an account's 21st token ends its first, and logging out ends just one" with scenarios {
  with_server(() => {
    joined = sign_up("ann")
    sessions = List.filled_by(20, _ => log_in("ann"))
    expect joined.get("/me").status() == 401
    expect sessions.all(ann => ann.get("/me").status() == 200)

    expect sessions[19].post("/logout", "").status() == 204
    for is_restarted in [false, true] {
      if is_restarted { restart_after_kill() }
      expect [joined, sessions[19]].all(ann => ann.get("/me").status() == 401)
      expect sessions[..19].all(ann => ann.get("/me").status() == 200)
    }
  })
}

test "a repeated join, login or change of password doesn't get its first reply" with scenarios {
  with_server(() => {
    body = credentials("zed", "zed password")
    join = repeatable(anonymous(), "POST", "/join", body, key: "first")
    expect join.send().status() == 200
    expect refusal(join.send()) == "409 taken"

    login = repeatable(anonymous(), "POST", "/login", body, key: "second")
    logins = [login.send(), login.send()]
    expect logins[0].text_at("token") != logins[1].text_at("token") and logins.all(gave_live_token)

    zed = as_user("zed").with_login(logins[0]).with_header("idempotency-key", "third")
    change = password_change(zed, "zed password", "another password")
    expect [change.send().status(), change.send().status()] == [200, 401]
    expect login_status("zed", "another password") == 200
  })
}

test "staff list the members a page at a time, as /me shows them" with scenarios {
  with_server(() => {
    everyone = sign_up_everyone()
    staff = everyone[Int(each(Person.root, Person.mo))]
    first = staff.get("/members?limit=2")
    second = staff.get("/members?limit=2&from={first.text_at("next")}")
    last = staff.get("/members?limit=2&from={second.text_at("next")}")
    profiles = Person.all.filter_map(person => {
      role = try person.first_role
      id = everyone[Int(person)].get("/me").text_at("id")
      json.object().put("id", id).put("name", person.name).put("role", role.name).finish()
    })

    expect everyone[..5].map(client => client.get("/me").body) == profiles
    expect [first, second, last].map(page => page.json_at("items"))
      == profiles.chunks(2).map(page => "[{page.join(",")}]")
    expect last.json_at("next") == "null"
      and staff.get("/members?limit=5").json_at("next") == "null"
  })
}

test "nobody else lists the members" with scenarios {
  with_server(() => {
    expect sign_up_as(each("member", "vendor"), "val").get("/members").status() == 403
    expect anonymous().get("/members").status() == 401
  })
}

test "the list of members treats an odd limit or cursor as the other lists do" with scenarios {
  with_server(() => {
    (root, ann, _) = (log_in("root"), sign_up("ann"), sign_up("bo"))
    expect ["0", "201"].all(limit => root.get("/members?limit={limit}").status() == 400)
    for never_issued in ["0", "zzz", ann.get("/me").text_at("id")] {
      expect root.get("/members?from={never_issued}").body == root.get("/members").body
    }

    after_ann = root.get("/members?limit=2").text_at("next")
    expect root.delete(path_of(ann)).status() == 204
    expect root.get("/members?from={after_ann}").text_at("items.0.name") == "bo"
  })
}
