// How admins rank, what the ADMIN settings do, and that one admin always stays.
import settings
import tasks
import server/members
import server/saved_state
import server/scenarios { TestClient, anonymous, as_user, start, wait }
import ../main
import ../state { database }
import ./bodies { credentials, pad }
import ./replies { is_last_admin }
import ./steps {
  add, log_in, login_status, path_of, restart_after_kill, restart_after_power_loss,
  restart_with_admin, send_at_once, set_role, sign_up, sign_up_as, with_server,
}

// Ranks

fn expect_out_of_reach(admin: TestClient, other: TestClient) {
  expect set_role(admin, other, "member") == 403 and admin.delete(path_of(other)).status() == 403
}

test "the first admin can demote or remove those he appointed, who are equals" with scenarios {
  with_server(() => {
    (root, mo, may) = (log_in("root"), sign_up_as("admin", "mo"), sign_up_as("admin", "may"))
    for other in [may, root] { expect_out_of_reach(mo, other) }
    expect_out_of_reach(root, root)
    expect set_role(root, mo, "member") == 204 and mo.get("/me").text_at("role") == "member"
    expect root.delete(path_of(may)).status() == 204 and may.get("/me").status() == 401

    expect is_last_admin(root.delete("/me"))
    expect set_role(root, mo, "admin") == 204 and root.delete("/me").status() == 204
    expect is_last_admin(mo.delete("/me"))
  })
}

test "an admin keeps his standing if he's given `admin` again, unless he was demoted first"
    with scenarios {
  with_server(() => {
    (root, mo) = (log_in("root"), sign_up_as("admin", "mo"))
    restart_with_admin("rescue")
    (rescue, (first, status)) = (log_in("rescue"), each(("admin", 204), ("moderator", 403)))
    expect set_role(rescue, root, first) == 204 and set_role(rescue, root, "admin") == 204
    expect set_role(root, rescue, "admin") == 403 and set_role(root, mo, "member") == status
  })
}

// Taking the catalog back

fn expect_rescue_from(root: TestClient, mo: TestClient) {
  restart_with_admin("rescue")
  login = anonymous().post("/login", credentials("rescue", "rescue password"))
  rescue = as_user("rescue").with_login(login)
  expect login.text_at("role") == "admin" and rescue.get("/me").text_at("role") == "admin"
  expect rescue.get("/members").json_at("items.2") == rescue.get("/me").body

  expect_out_of_reach(root, rescue)
  restart_with_admin("root")
  expect_out_of_reach(root, rescue)
  expect set_role(rescue, root, "member") == 204 and rescue.delete(path_of(mo)).status() == 204

  restart_after_kill()
  expect root.get("/me").text_at("role") == "member" and is_last_admin(rescue.delete("/me"))
}

test "a restart with a new ADMIN_NAME takes the catalog back" with scenarios {
  with_server(() => expect_rescue_from(log_in("root"), sign_up_as("admin", "mo")))
}

// Earlier versions saved the settings' admin with an appointed admin's rank.
fn main_on_earlier_data() -> u8 {
  save_admin_as_appointed() catch _ { return 1 }
  main.main()
}

fn save_admin_as_appointed() {
  if not settings.has("EARLIER") { return }
  with saved_state.Store = database.open() {
    members.add_admin_from_env("ADMIN_NAME", "ADMIN_PASSWORD", database, role: 3)
    database.close()
  }
}

test "admins whom an earlier version saved count as appointed" with scenarios {
  first = ["EARLIER=1", "ADMIN_NAME=root", "ADMIN_PASSWORD=root password"]
  scenarios.run(main_on_earlier_data, settings: first, () => {
    (root, mo) = (log_in("root"), sign_up_as("admin", "mo"))
    start(["EARLIER="])
    expect_out_of_reach(root, mo)
    expect_out_of_reach(mo, root)
    expect_rescue_from(root, mo)
  })
}

test "a thief's appointment that's still arriving when he's shut out isn't saved" with scenarios {
  with_server(() => {
    (thief, friend) = (log_in("root"), sign_up("friend"))
    restart_with_admin("rescue")
    rescue = log_in("rescue")
    statuses = tasks.all(
      () => set_role(thief.with_slow_body(2s), friend, "admin"),
      () => {
        wait(1s)
        set_role(rescue, thief, "member")
      },
    )
    expect statuses == (403, 204) and friend.get("/me").text_at("role") == "member"
  })
}

test "whatever fails as an admin is added, they outrank those before them and not the next"
    with scenarios {
  set_time_limit(120s)
  with_server(() => {
    root = log_in("root")
    simulate(() => restart_with_admin("rescue"))
    restart_after_power_loss()
    rescue = log_in("rescue")
    restart_with_admin("backup")
    backup = log_in("backup")
    expect_out_of_reach(rescue, backup)
    expect set_role(rescue, root, "member") == 204 and set_role(backup, rescue, "member") == 204
  })
}

// What a start logs

test "an ordinary restart doesn't warn that the admin is gone" with scenarios {
  with_server(() => {
    (_, name) = (sign_up("ann"), each("root", "ROOT", "ops@example.com"))
    since = scenarios.checkpoint()
    for _ in 0..2 { restart_with_admin(name) }
    expect not since.was_logged("no working admin")
    restart_with_admin("ann")
    expect since.was_logged("no working admin")
  })
}

const unused_password = "no admin was added, and ADMIN_PASSWORD wasn't used"

test "a restart says that it didn't use a new ADMIN_PASSWORD" with scenarios {
  scenarios.run(main.main, autostart: false, () => {
    first = scenarios.checkpoint()
    restart_with_admin("root")
    expect not first.was_logged("ADMIN_PASSWORD")

    start(["ADMIN_PASSWORD=a different password"])
    expect first.was_logged(unused_password)
    expect login_status("root", "root password") == 200
    expect login_status("root", "a different password") == 401

    (ann, second) = (sign_up("ann"), scenarios.checkpoint())
    start(["ADMIN_NAME=ann"])
    expect second.was_logged(unused_password) and ann.get("/me").text_at("role") == "member"

    third = scenarios.checkpoint()
    start(["ADMIN_NAME=", "ADMIN_PASSWORD="])
    expect not third.was_logged("ADMIN_PASSWORD")
    expect not first.was_logged("root password") and not first.was_logged("a different password")
  })
}

table AdminName         | text: Str {
  root                  | "root"
  root_in_capitals      | "ROOT"
  of_member             | "ann"
  of_unconfirmed_member | "zed@example.com"
  new                   | "rescue"
  invalid               | " "
  unset                 | ""
}

type AdminPassword = good | too_short | unset

test "each start with an ADMIN_NAME adds that admin or says that it didn't, and logs no password" (
  starts: List<(AdminName, AdminPassword, Bool)>,
) with scenarios {
  set_time_limit(120s)
  with_server(() => {
    _ = (sign_up("ann"), sign_up("zed@example.com"))
    for step, (name, kind, leaves) in starts {
      password: Text = match kind {
        :good => "s3cr3t number {step}"
        :too_short => "s3cr3t"
        :unset => ""
      }

      since = scenarios.checkpoint()
      start(["ADMIN_NAME={name.text}", "ADMIN_PASSWORD={password}"])
      login = anonymous().post("/login", credentials(name.text, password))
      is_added = login.status() == 200
      expect since.was_logged(unused_password) == (name is not :unset and not is_added)
      expect not since.was_logged("s3cr3t")
      if is_added and leaves {
        expect as_user("admin").with_login(login).delete("/me").status() == 204
      }
    }
  })
}

// The last admin

test "an admin may leave only while another remains" with scenarios {
  with_server(() => {
    (root, mo) = (log_in("root"), sign_up_as("moderator", "mo"))
    path = "/layouts/{add(root, "/layouts", pad)}"
    expect is_last_admin(root.delete("/me"))
    wait(5s)
    expect root.get("/me").text_at("role") == "admin" and root.get(path).status() == 200

    expect set_role(root, mo, "admin") == 204 and root.delete("/me").status() == 204
    expect is_last_admin(mo.delete("/me"))
  })
}

test "of two admins who leave at once, one stays" with scenarios {
  with_server(() => {
    admins = [log_in("root"), sign_up_as("admin", "mo")]
    replies = send_at_once(admins.map(admin => admin.new_request("DELETE", "/me", "")))
    seen = [0, 1].map(i => (replies[i].status(), admins[i].get("/me").status()))
    expect seen.sorted() == [(204, 401), (409, 200)] and replies.any(is_last_admin)
  })
}

test "a member who becomes the only admin while they're leaving stays" with scenarios {
  with_server(() => {
    (root, ann) = (log_in("root"), sign_up("ann"))
    (left, _) = tasks.all(
      () => ann.with_slow_body(2s).call("DELETE", "/me", `{"password":"ann password"}`),
      () => {
        wait(1s)
        expect set_role(root, ann, "admin") == 204 and root.delete("/me").status() == 204
      },
    )
    expect is_last_admin(left) and ann.get("/me").text_at("role") == "admin"
  })
}

test "an admin who leaves while he ousts the only other one doesn't leave the catalog without any"
    with scenarios {
  with_server(() => {
    (root, mo) = (log_in("root"), sign_up_as("admin", "mo"))
    oust = [
      root.new_request("PUT", "{path_of(mo)}/role", `{"role":"member"}`),
      root.new_request("DELETE", path_of(mo), ""),
    ][each(0, 1)]
    _ = send_at_once([
      oust,
      root.new_request("DELETE", "/me", ""),
      mo.new_request("DELETE", "/me", ""),
    ])
    expect [root, mo].count(client => client.get("/me").contains(`"role":"admin"`)) == 1
  })
}
