// Joining, logging in, and the list of members.
import json
import server/scenarios { anonymous, as_user }
import ./bodies { credentials }
import ./setups { Person, sign_up_everyone }
import ./steps { log_in, path_of, set_role, sign_up, sign_up_as, with_server }

test "joining and logging in give the role by name, beside the account's other fields"
    with scenarios {
  with_server(() => {
    (name, role) = (each("zed", "zed@example.com"), each("member", "vendor", "moderator", "admin"))
    joined = anonymous().post("/join", credentials(name, "zed password"))
    expect set_role(log_in("root"), as_user("zed").with_login(joined), role) == 204
    logged_in = anonymous().post("/login", credentials(name, "zed password"))
    for (reply, shown) in [(joined, "member"), (logged_in, role)] {
      expected = json.object()
        .put("id", as_user("zed").with_login(reply).get("/me").text_at("id"))
        .put("name", name)
        .put("role", shown)
        .put("disabled", false)
        .put("invited", false)
        .put("guest", false)
        .put("unconfirmed", name.has('@'))
        .put("token", reply.text_at("token"))
      expect reply.status() == 200 and reply.body == expected.finish()
    }
  })
}

test "staff list the members a page at a time, as /me shows them" with scenarios {
  with_server(() => {
    everyone = sign_up_everyone()
    staff = everyone[Int(each(Person.root, Person.mo))]
    first = staff.get("/members?limit=2")
    second = staff.get("/members?limit=2&from={first.text_at("next")}")
    last = staff.get("/members?limit=2&from={second.text_at("next")}")
    profiles = Person.all.filter_map(person => {
      role = try person.first_role
      id = everyone[Int(person)].get("/me").text_at("id")
      json.object().put("id", id).put("name", person.name).put("role", role.name).finish()
    })

    expect everyone[..5].map(client => client.get("/me").body) == profiles
    expect [first, second, last].map(page => page.json_at("items"))
      == profiles.chunks(2).map(page => "[{page.join(",")}]")
    expect last.json_at("next") == "null"
      and staff.get("/members?limit=5").json_at("next") == "null"
  })
}

test "nobody else lists the members" with scenarios {
  with_server(() => {
    expect sign_up_as(each("member", "vendor"), "val").get("/members").status() == 403
    expect anonymous().get("/members").status() == 401
  })
}

test "the list of members treats an odd limit or cursor as the other lists do" with scenarios {
  with_server(() => {
    (root, ann, _) = (log_in("root"), sign_up("ann"), sign_up("bo"))
    expect ["0", "201"].all(limit => root.get("/members?limit={limit}").status() == 400)
    for never_issued in ["0", "zzz", ann.get("/me").text_at("id")] {
      expect root.get("/members?from={never_issued}").body == root.get("/members").body
    }

    after_ann = root.get("/members?limit=2").text_at("next")
    expect root.delete(path_of(ann)).status() == 204
    expect root.get("/members?from={after_ann}").text_at("items.0.name") == "bo"
  })
}
