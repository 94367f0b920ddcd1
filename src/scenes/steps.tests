// Steps that many scenes take. A scene runs the real server on a simulated network, disk and clock.
import json
import tasks
import server/scenarios {
  Call, Reply, TestClient, anonymous, as_user, kill, power_loss, start, stored_rows,
}
import ../main
import ./bodies { credentials, question_json, set_json }

// The server

pub fn with_server(scenario: fn()) {
  scenarios.run(main.main, settings: ["ADMIN_NAME=root", "ADMIN_PASSWORD=root password"], scenario)
}

pub fn restart_after_kill() {
  kill()
  start([])
}

pub fn restart_after_power_loss() {
  power_loss()
  start([])
}

pub fn restart_with_admin(name: Str) {
  start(["ADMIN_NAME={name}", "ADMIN_PASSWORD={name} password"])
}

// How many sets and builds the server keeps, of anyone's.
pub fn own_rows() -> Int {
  stored_rows().count(row => row.table == "sets" or row.table == "builds")
}

// Accounts

pub fn sign_up(name: Str) -> TestClient {
  as_user(name).with_login(anonymous().post("/join", "name={name}&password={name}+password", :form))
}

pub fn sign_up_as(role: Str, name: Str) -> TestClient {
  member = sign_up(name)
  expect set_role(log_in("root"), member, role) == 204
  member
}

pub fn log_in(name: Str) -> TestClient {
  as_user(name)
    .with_login(anonymous().post("/login", "name={name}&password={name}+password", :form))
}

pub fn login_status(name: Str, password: Str) -> Int {
  anonymous().post("/login", credentials(name, password)).status()
}

pub fn gave_live_token(reply: Reply) -> Bool {
  reply.end is :status(200) and as_user("holder").with_login(reply).get("/me").status() == 200
}

pub fn path_of(member: TestClient) -> Text { "/members/{member.get("/me").text_at("id")}" }

pub fn set_role(staff: TestClient, member: TestClient, role: Str) -> Int {
  body = json.object().put("role", role).finish()
  staff.put("{path_of(member)}/role", body).status()
}

pub fn password_change(client: TestClient, old_password: Str, new_password: Str) -> Call {
  body = json.object().put("old_password", old_password).put("new_password", new_password)
  client.new_request("PUT", "/me/password", body.finish())
}

// The catalog and a member's caps

pub fn add(client: TestClient, list: Str, body: Str) -> Text {
  created = client.post(list, body)
  expect created.status() == 201
  created.text_at("id")
}

pub fn ask(
  member: TestClient,
  layout: Str,
  kits: [Text] = [],
  sets: [Text] = [],
  tolerances: [Text] = [],
  choices: [(Text, Text)] = [],
) -> Reply {
  member.post("/layouts/{layout}/plan", question_json(kits, sets, tolerances, choices))
}

pub fn correct(member: TestClient, set: Str, labels: Str, name: Str = "Mine") -> Reply {
  member.put("/me/sets/{set}", set_json(labels, name))
}

// The set's name and lines, as in "Mine: A*2 B*1".
pub fn contents(member: TestClient, set: Str) -> Text {
  shown = member.get("/me/sets/{set}")
  lines = List.filled_by(shown.int_at("caps.size"), at => {
    "{shown.text_at("caps.{at}.label")}*{shown.int_at("caps.{at}.quantity")}"
  })

  "{shown.text_at("name")}: {lines.join(" ")}"
}

pub fn free_in(member: TestClient, set: Str) -> List<Int> {
  shown = member.get("/me/sets/{set}")
  List.filled_by(shown.int_at("caps.size"), at => shown.int_at("caps.{at}.free"))
}

// Repeats, races and faults

pub fn repeatable(
  client: TestClient,
  method: Str,
  path: Str,
  body: Str = "",
  key: Str = "key",
) -> Call {
  client.with_header("idempotency-key", key).new_request(method, path, body)
}

// Expects the repeat to get the first reply, and returns that.
pub fn send_twice(client: TestClient, method: Str, path: Str, body: Str = "") -> Reply {
  call = repeatable(client, method, path, body, key: method)
  (first, repeat) = (call.send(), call.send())
  expect repeat.status() == first.status() and repeat.body == first.body
  expect repeat.contains("x-already-done") and not first.contains("x-already-done")
  first
}

pub fn send_at_once(calls: [Call]) -> List<Reply> {
  simulate(only: [], () => tasks.map_index(calls.size, i => calls[i].send()))
}

// Sends one change under faults, and then cuts the power. `look` reads what the change is about,
// which goes from `was` to `now`. A change that wasn't acknowledged may have been saved or not.
pub fn expect_kept(change: Call, acknowledged: Int, was: Str, now: Str, look: fn() -> Text) {
  expect look() == was
  reply = simulate(() => change.send())
  restart_after_power_loss()
  seen = look()
  expect seen == now or (seen == was and reply.end != :status(acknowledged))

  // A retry finishes the job, or is told that it was done.
  expect change.send().status() == acknowledged
  restart_after_power_loss()
  expect look() == now
}
