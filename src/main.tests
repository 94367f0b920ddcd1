// These tests run the real server on a simulated network, disk and clock.
import server/access_test { Customer }
import server/request_search
import server/scenarios { Reply, TestClient, anonymous, as_user, day, kill, start, wait }

fn with_server(scenario: fn()) { scenarios.run(main, scenario) }

fn sign_up(name: Str) -> TestClient {
  as_user(name).with_login(anonymous().post("/join", "name={name}&password={name}+password", :form))
}

fn log_in(name: Str) -> TestClient {
  as_user(name)
    .with_login(anonymous().post("/login", "name={name}&password={name}+password", :form))
}

// Accounts

test "an old session needs the password to delete the account" with scenarios {
  with_server(() => {
    ann = sign_up("ann")
    wait(day)
    expect ann.delete("/me").status() == 403
    expect ann.call("DELETE", "/me", `{"password":"ann password"}`).status() == 204
  })
}

// Layouts

const pad = `
  {"name":"Pad","keys":[
    {"x":0,"y":0,"width":1,"row":"R1","label":"Esc"},
    {"x":1,"y":0,"width":1.25,"row":"R1","label":"Win"}]}
  `

test "a member defines a layout, and a guest can't" with scenarios {
  with_server(() => {
    created = sign_up("ann").post("/layouts", pad)
    expect created.status() == 201
    expect created.text_at("name") == "Pad" and created.text_at("keys.1.label") == "Win"
    expect anonymous().post("/layouts", pad).status() == 401
  })
}

test "a key that makes no sense is refused, and the reply says which" with scenarios {
  with_server(() => {
    (good, bad, field) = each(
      ("1.25", "0", "keys[1].width"),
      ("1.25", "1.2501", "keys[1].width"),
      (`"x":1`, `"x":-1`, "keys[1].x"),
      ("Win", "Win ", "keys[1].label"),
      ("R1", "", "keys[0].row"),
    )
    refused = sign_up("ann").post("/layouts", pad.replace(good, bad))
    expect refused.status() == 400 and refused.text_at("field") == field
  })
}

// Every route

fn set_up_customer(name: Str) -> Customer {
  (owner, spare) = (sign_up(name), log_in(name))
  expect owner.post("/layouts", pad.replace("Pad", name)).status() == 201
  Customer { people: [owner], leavers: [(spare, spare.new_request("POST", "/logout", ""))] }
}

test "no route lets one member change what's another's" with scenarios {
  set_time_limit(5m)
  access_test.run(with_server, set_up_customer)
}

test "no sequence of requests breaks a rule" (seed: request_search.Seed) with scenarios {
  request_search.run(with_server, seed, set_up_customer)
}
