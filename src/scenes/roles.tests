// Who may give which role to whom.
import json
import server/scenarios { anonymous, as_user, start }
import ../access { Role }
import ./bodies { credentials, super_for_win, win_kit }
import ./replies { is_last_admin }
import ./setups { Person, sign_up_everyone }
import ./steps {
  expect_kept, log_in, path_of, repeatable, restart_with_admin, set_role, sign_up, sign_up_as,
  with_server,
}

test "a moderator makes and unmakes vendors" with scenarios {
  with_server(() => {
    (mo, vi) = (sign_up_as("moderator", "mo"), sign_up("vi"))
    expect vi.get("/me").text_at("role") == "member"
    expect set_role(vi, vi, "vendor") == 403
    expect set_role(mo, vi, "vendor") == 204 and vi.get("/me").text_at("role") == "vendor"
    expect set_role(vi, sign_up("bo"), "vendor") == 403
    expect set_role(mo, vi, "admin") == 403 and set_role(mo, log_in("root"), "member") == 403
    expect set_role(mo, vi, "member") == 204 and vi.get("/me").text_at("role") == "member"
    expect mo.put("/members/nobody/role", `{"role":"vendor"}`).status() == 404
  })
}

test "only an admin demotes a moderator" with scenarios {
  with_server(() => {
    (mo, peer) = (sign_up_as("moderator", "mo"), sign_up_as("moderator", "peer"))
    expect set_role(mo, peer, "member") == 403
    expect set_role(log_in("root"), peer, "member") == 204
    expect peer.post("/tolerances", super_for_win).status() == 403
  })
}

test "a demoted moderator can't be restored by another moderator" with scenarios {
  with_server(() => {
    (root, mo, ann) = (log_in("root"), sign_up_as("moderator", "mo"), sign_up("ann"))
    expect set_role(mo, ann, "moderator") == 403 and ann.get("/me").text_at("role") == "member"
    expect set_role(mo, ann, "vendor") == 204
    expect set_role(root, ann, "moderator") == 204 and set_role(root, mo, "member") == 204
    expect set_role(ann, mo, "moderator") == 403 and mo.get("/me").text_at("role") == "member"
  })
}

test "whatever fails, an acknowledged change of role holds" with scenarios {
  with_server(() => {
    (was, now) = each(("member", "vendor"), ("moderator", "member"))
    vi = sign_up_as(was, "vi")
    path = "{path_of(vi)}/role"
    change = repeatable(log_in("root"), "PUT", path, json.object().put("role", now).finish())
    expect_kept(change, 204, was, now, () => {
      role = vi.get("/me").text_at("role")
      expect vi.post("/kits", win_kit).status() == if role == "member" { 403 } else { 201 }
      role
    })
  })
}

// A restart has the actor's name as ADMIN_NAME.
type Act = give(Person, Role) | remove(Person) | leave | restart

// A plain model of the accounts.
data Accounts {
  roles: Map<Person, Role> = Map(),
  used_names: List<Person> = [:root],
  from_settings: List<Person> = [:root],  // Oldest first. Any other admin is an appointed one.
}

fn Accounts.outranks(self, caller: Person, other: Person) -> Bool {
  if @roles[caller] is :admin and @roles[other] is :admin {
    return (@from_settings.find(caller) else -1) > (@from_settings.find(other) else -1)
  }

  @roles[caller].rank > @roles[other].rank
}

// Returns the status that the act should get. For a restart, it's that of a login with its
// password.
fn Accounts.act(edit self, caller: Person, act: Act) -> Int {
  match act {
    :give(person, role) => {
      own = @roles.get(caller) else return 401
      if (own, role) is not (:admin, _) | (:moderator, :member | :vendor) { return 403 }
      if not @roles.has(person) { return 404 }
      if not @outranks(caller, person) { return 403 }
      @roles[person] = role
      if role is not :admin { @from_settings.retain(admin => admin != person) }
    }
    :remove(person) => {
      own = @roles.get(caller) else return 401
      if own is :member | :vendor { return 403 }
      if not @roles.has(person) { return 404 }
      if not @outranks(caller, person) { return 403 }
      _ = @roles.swap_remove(person)
    }
    :leave => {
      own = @roles.get(caller) else return 401
      if own is :admin and @roles.count((_, role) => role is :admin) == 1 { return 409 }
      _ = @roles.swap_remove(caller)
    }
    :restart => {
      if @used_names.has(caller) { return 401 }
      @used_names.push(caller)
      if @roles.has(caller) { return 401 }
      @roles[caller] = :admin
      @from_settings.push(caller)
      return 200
    }
  }

  204
}

// Drawn acts seldom make this many admins.
const four_admins: List<(Person, Act)> = [
  (:root, :give(:mo, :admin)),
  (:rescue, :restart),
  (:rescue, :give(:may, :admin)),
]

test "whatever people do, roles follow the model, an admin remains, and a restart overrules them" (
  acts: List<(Person, Act)>,
) with scenarios {
  set_time_limit(120s)
  with_server(() => {
    var clients = sign_up_everyone(), model = Accounts {}
    var paths: List<Text> = List.filled(clients.size, "/members/nobody")
    for at, person in Person.all {
      model.roles[person] = person.first_role else continue
      paths[at] = path_of(clients[at])
    }

    for step, (caller, act) in four_admins[..each(0, four_admins.size)] + acts {
      client = clients[Int(caller)]
      reply = match act {
        :give(person, role) =>
          client.put("{paths[Int(person)]}/role", json.object().put("role", role.name).finish())
        :remove(person) => client.delete(paths[Int(person)])
        :leave => client.delete("/me")
        :restart => {
          start(["ADMIN_NAME={caller.name}", "ADMIN_PASSWORD=restart number {step}"])
          anonymous().post("/login", credentials(caller.name, "restart number {step}"))
        }
      }

      expect reply.status() == model.act(caller, act)
      if act is :restart and reply.status() == 200 {
        clients[Int(caller)] = as_user(caller.name).with_login(reply)
        paths[Int(caller)] = "/members/{reply.text_at("id")}"
      }
    }

    shown = clients.map(client => {
      me = client.get("/me")
      if me.status() == 401 { none } else { Role.from_name(me.text_at("role")) }
    })

    expect shown.has(some(:admin))
    expect shown == Person.all.map(person => model.roles.get(person))

    restart_with_admin("operator")
    operator = log_in("operator")
    for person, _ in model.roles { expect operator.delete(paths[Int(person)]).status() == 204 }
    expect is_last_admin(operator.delete("/me"))
  })
}
