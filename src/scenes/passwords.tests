// Changing a password.
import server/scenarios { anonymous, as_user }
import ./bodies { credentials }
import ./steps {
  gave_live_token, log_in, login_status, password_change, restart_after_kill,
  restart_after_power_loss, send_at_once, sign_up, with_server,
}

const brand_new = "a brand new password"

test "a new password ends the old one and every earlier token, even the first admin's"
    with scenarios {
  with_server(() => {
    _ = sign_up("ann")
    name = each("ann", "root")
    (earlier, password) = ([log_in(name), log_in(name)], "{name} password")
    expect password_change(anonymous(), password, brand_new).send().status() == 401
    expect password_change(earlier[0], each("a wrong guess", ""), brand_new).send().status() == 403
    expect password_change(earlier[0], password, "abc").send().status() == 400
    expect earlier[0].put("/me/password", `{"new_password":"no questions asked"}`).status() == 400
    expect earlier.all(client => client.get("/me").status() == 200)

    changed = password_change(earlier[0], password, brand_new).send()
    for is_restarted in [false, true] {
      if is_restarted { restart_after_kill() }
      expect gave_live_token(changed) and earlier.all(client => client.get("/me").status() == 401)
      expect login_status(name, password) == 401 and login_status(name, brand_new) == 200
    }
  })
}

test "a new password is held to the rules of /join" with scenarios {
  with_server(() => {
    name = "Ann \u{d6}stra\u{df}"
    (password, status) = each(
      ("", 400),
      ("seven 7", 400),
      ("eight 88", 200),
      ("iloveyou", 400),
      ("ab".repeat(2_048), 200),
      ("ab".repeat(2_048) + "c", 400),
      (name, 400),
      ("ann \u{f6}STRASS", 400),
      ("Ann O\u{308}stra\u{df}", 400),
      (" {name} ", 400),
      ("{name}!", 200),
      ("with a \u{0} inside", 200),
    )
    joined = anonymous().post("/join", credentials(name, password))
    expect joined.status() == status
    if status == 200 {
      expect as_user("ann").with_login(joined).delete("/me").status() == 204
    }

    ann = as_user("ann").with_login(anonymous().post("/join", credentials(name, "ann password")))
    expect password_change(ann, "ann password", password).send().status() == status
    expect login_status(name, "ann password") == if status == 200 { 401 } else { 200 }
  })
}

test "a thief who races with a change of password keeps nothing, unless the change is refused"
    with scenarios {
  with_server(() => {
    (ann, thief) = (sign_up("ann"), log_in("ann"))
    calls = [
      password_change(ann, "ann password", brand_new),
      password_change(thief, "ann password", "the thief's own"),
      anonymous().new_request("POST", "/login", credentials("ann", "ann password")),
    ]
    replies = send_at_once(calls)
    expect replies.map(reply => reply.status()) is [200, 401 | 403, 200 | 401]
      | [401 | 403, 200, 200 | 401]
    has_won = replies[0].status() == 200
    expect replies.map(gave_live_token) == [has_won, not has_won, false]
    expect (login_status("ann", brand_new) == 200) == has_won
  })
}

test "whatever fails, an acknowledged change of password shuts out the old one and its tokens"
    with scenarios {
  with_server(() => {
    (ann, thief) = (sign_up("ann"), log_in("ann"))
    reply = simulate(() => password_change(ann, "ann password", brand_new).send())
    restart_after_power_loss()
    by_token = [ann, thief].map(client => client.get("/me").status())
    seen = (by_token, login_status("ann", "ann password"), login_status("ann", brand_new))
    expect seen == ([401, 401], 401, 200)
      or (seen == ([200, 200], 200, 401) and reply.end is not :status(200))
    expect gave_live_token(reply) == (reply.end is :status(200))
  })
}
