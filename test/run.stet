// Sends the built server the largest layout, shortlist and tolerances that it allows, kills it, and
// asks for a plan that has to try every combination of kits. It asks again with the largest sets,
// and builds from those. It corrects a set that 50 of the largest builds draw on. Then it fills a
// server that has little memory, removes an account to make room, and fills it again before taking
// it back from its admin.
//
// This runs in an empty folder, with the program's path in PROGRAM, a free port in PORT, and its
// address in URL.
import exec
import json { Json }
import settings
import tasks
import unix
import web

const key_count = 300
const kit_count = 8
const caps_per_kit = 500

type Money = Decimal(2)
type Units = Decimal(3)

data Login is Json { name: Text, password: Text }
data Session is Json { id: Text, token: Text }
data Saved is Json { id: Text }

data Key is Json { x: Int, y: Int, width: Int, row: Text, label: Text }
data Choice is Json { name: Text, keys: List<Key> = [] }
data Option is Json { name: Text, choices: List<Choice> }
data Layout is Json { name: Text, keys: List<Key>, options: List<Option> }
data Cap is Json { width: Int, row: Text, label: Text }
data Kit is Json { name: Text, shop: Text, price: Int, caps: List<Cap> }
data Substitution is Json { key: Text?, cap: Text? }
data Tolerance is Json { name: Text, labels: List<Substitution>, rows: List<Substitution> }
data Question is Json { kits: List<Text>, sets: List<Text> = [], tolerances: List<Text> }
data NewSet is Json { name: Text, caps: List<Cap> }
data NewBuild is Json { name: Text, layout: Text, sets: List<Text>, tolerances: List<Text> }

data AssignedCap is Json { kit: Text?, set: Text?, line: Int, width: Units, label: Text }
data AssignedKey is Json { width: Units, label: Text }
data Assignment is Json { key: AssignedKey, cap: AssignedCap }
data Plan is Json { total: Money, assignments: List<Assignment> }
data Build is Json { assignments: List<Assignment> }

const admin = Login { name: "root", password: "a long password" }

fn long_name(number: Int) -> Text { number.zero_pad(200) }
fn long_label(number: Int) -> Text { number.zero_pad(64) }

// Each of the last keys has a width that only one kit has, so the board needs them all. The rest
// can take almost any cap.
fn largest_layout() -> Layout {
  keys = List.filled_by(key_count, at => Key {
    x: 0,
    y: at,
    width: max(1, at - (key_count - kit_count) + 2),
    row: long_label(0),
    label: long_label(at),
  })

  choices = List.filled_by(20, at => Choice { name: long_name(at) })
  options = List.filled_by(50, at => Option { name: long_name(at), choices })
  Layout { name: long_name(0), keys, options }
}

// Each choice is tested against all of the fixed keys, and the rules do that again while other
// writers wait. This is about the most work that 300 keys can make of it.
fn hardest_layout_to_save() -> Layout {
  keys = List.filled_by(key_count, at => Key {
    x: 0,
    y: at,
    width: 1,
    row: long_label(0),
    label: long_label(at),
  })

  options = List.filled_by(50, option => Option {
    name: long_name(option),
    choices: List.filled_by(2, at => Choice {
      name: long_name(at),
      keys: [keys[200 + 2 * option + at]],
    }),
  })

  Layout { name: long_name(0), keys: keys[..200], options }
}

fn largest_kit(number: Int) -> Kit {
  caps = List.filled_by(caps_per_kit, at => Cap {
    width: if at == 0 { number + 2 } else { 1 },
    row: long_label(0),
    label: long_label(at * kit_count + number),
  })

  Kit { name: long_name(number), shop: long_name(0), price: 100_000_000, caps }
}

// Together, the first 8 have one cap with each label from 0 to 3,999, and none that's wide. So do
// the next 8.
fn largest_set(number: Int) -> NewSet {
  caps = largest_kit(number % kit_count).caps.map(cap => Cap { ..cap, width: 1 })
  NewSet { name: long_name(number), caps }
}

// The first one allows any label.
fn largest_tolerance(number: Int) -> Tolerance {
  rows = List.filled_by(200, at => Substitution { key: none, cap: long_label(number * 200 + at) })
  var labels = copy rows
  if number == 0 { labels[0].cap = none }
  Tolerance { name: long_name(number), labels, rows }
}

// Starts the server, and waits until it says that it's ready.
fn start(more_settings: List<exec.EnvVar> = [], admin_name: Setting = "root") -> exec.Child {
  program = settings.program("PROGRAM") else panic("PROGRAM isn't set")
  options = exec.Start {
    output: :pipe,
    error: :inherit,
    overrides: exec.any_environment(),
    settings: more_settings + [
      exec.EnvVar { name: "ADMIN_NAME", value: admin_name },
      exec.EnvVar { name: "ADMIN_PASSWORD", value: "a long password" },
    ],
  }

  :started(server) = exec.start(program, options) else panic("the server didn't start")
  if Exec.stream(server, :output)?.next() is none { panic("the server didn't start") }
  server
}

fn stop(server: exec.Child) {
  // On Windows, :term is a kill.
  stopped = exec.stop(server, :term, 10s)
  if stopped is not :exited(0) and Process.system() is not :windows {
    panic("the server didn't stop cleanly")
  }
}

// Joins or logs in, and returns the account's id and its client.
fn enter(path: Url, login: Login) -> (Text, web.Client) {
  url = settings.url("URL") else panic("URL isn't set")
  var api = web.Client { site: web.site(url) }
  session = api.post_json<Session>(path, json.encode(login))
  api.auth = web.bearer_from_secret(session.token, url)
  (session.id, api)
}

fn status_of(api: web.Client, method: Str, path: Url, body: web.Body = :empty) -> Int {
  :response(response) = api.send(path, web.Request { method, body }) else panic("no response came")
  response.status
}

fn in_time<T: Owned, E>(what: Str, send: fn() -> T fails E) -> T {
  began = Clock.monotonic()
  reply = send()
  took = Clock.monotonic() - began
  Console.print("{what} took {took}.")
  if took > 10s { panic("that's too slow") }
  reply
}

fn post_in_time<T: Json + Owned>(api: web.Client, what: Str, path: Url, body: Str) -> T {
  in_time(what, () => api.post_json<T>(path, body))
}

// Returns the largest layout's id, and a question that names every kit and tolerance.
fn save_the_largest(api: web.Client) -> (Text, Question) {
  _ = api.post_json<Saved>("/layouts", json.encode(hardest_layout_to_save()))
  layout = api.post_json<Saved>("/layouts", json.encode(largest_layout())).id
  var question = Question { kits: [], tolerances: [] }
  for number in 0..kit_count {
    question.kits.push(api.post_json<Saved>("/kits", json.encode(largest_kit(number))).id)
  }

  for number in 0..50 {
    body = json.encode(largest_tolerance(number))
    question.tolerances.push(api.post_json<Saved>("/tolerances", body).id)
  }

  (layout, question)
}

// Returns the ids of eight of the largest sets, which are numbered from `first`.
fn save_eight_sets(api: web.Client, first: Int) -> List<Text> {
  List.filled_by(8, at => api.post_json<Saved>("/me/sets", json.encode(largest_set(first + at))).id)
}

fn plan_the_largest(api: web.Client, layout: Str, question: Question, sets: [Text]) {
  // The kits have no 1-unit cap for the first 8 labels, and no wide cap for the last 8.
  check_plan(api, layout, question, substituted: 2 * kit_count)

  // The sets have the first 8.
  check_plan(api, layout, Question { ..question, sets }, substituted: kit_count)
}

fn check_plan(api: web.Client, layout: Str, question: Question, substituted: Int) {
  what = "The largest plan with {question.sets.size} sets"
  plan = post_in_time<Plan>(api, what, "/layouts/{layout}/plan", json.encode(question))
  if plan.total != 800_000_000 { panic("the plan doesn't buy every kit") }
  check_assignments(plan.assignments, boards: 1, substituted)
}

fn check_assignments(assignments: [Assignment], boards: Int, substituted: Int) {
  caps = Set.of(assignments.map(each => (each.cap.kit, each.cap.set, each.cap.line)))
  if caps.size != boards * key_count { panic("some key doesn't have a cap to itself") }
  if assignments.any(each => each.cap.width != each.key.width) { panic("a width is wrong") }
  if assignments.count(each => each.cap.label != each.key.label) != substituted {
    panic("there are needless substitutions")
  }
}

// Every cap of the sets fits every key. One build goes alone, and then three go at once.
fn build_the_largest(api: web.Client, sets: [Text], tolerances: [Text]) {
  var narrow = largest_layout()
  for edit key in narrow.keys { key.width = 1 }
  layout = api.post_json<Saved>("/layouts", json.encode(narrow)).id
  body = json.encode(NewBuild { name: long_name(0), layout, sets, tolerances })

  own = json.encode(Question { kits: [], sets, tolerances })
  plan = post_in_time<Plan>(api, "The largest plan with 16 sets", "/layouts/{layout}/plan", own)
  check_assignments(plan.assignments, boards: 1, substituted: 0)

  first = post_in_time<Saved>(api, "The largest build", "/me/builds", body)
  others = tasks.map_index(3, _ => api.post_json<Saved>("/me/builds", body))

  var assignments = List<Assignment>()
  for saved in others + [first] {
    assignments += api.get_json<Build>("/me/builds/{saved.id}").assignments
  }

  // The first two take each key's own label.
  check_assignments(assignments, boards: 4, substituted: 2 * key_count)
}

// Each of 50 builds has 10 caps of one set, and reversing that moves them all.
fn correct_the_largest() {
  (_, api) = enter("/join", Login { ..admin, name: "ann" })
  var board = largest_layout()
  for at, edit key in board.keys {
    key = Key { ..key, width: 1, label: long_label(min(at, 10)) }
  }

  layout = api.post_json<Saved>("/layouts", json.encode(board)).id

  var common = largest_set(0), filler = largest_set(0)
  for at, edit cap in common.caps { cap.label = long_label(at % 10) }
  for edit cap in filler.caps { cap.label = long_label(10) }
  set = api.post_json<Saved>("/me/sets", json.encode(common)).id

  var fillers = List<Text>(), builds = List<Text>()
  for number in 0..50 {
    if number < 49 {
      fillers.push(api.post_json<Saved>("/me/sets", json.encode(filler)).id)
    }

    sets = fillers.last_items(2) + [set]
    body = json.encode(NewBuild { name: long_name(number), layout, sets, tolerances: [] })
    builds.push(api.post_json<Saved>("/me/builds", body).id)
  }

  for (method, body) in [("PUT", web.Body.json(json.encode(filler))), ("DELETE", :empty)] {
    refused =
      in_time("The largest refused {method}", () => status_of(api, method, "/me/sets/{set}", body))
    if refused != 409 { panic("a set that's in use wasn't refused as such") }
  }

  common.caps.reverse()
  status = in_time("The largest correction", () => {
    status_of(api, "PUT", "/me/sets/{set}", :json(json.encode(common)))
  })

  if status != 200 { panic("the correction was refused") }
  assignments = builds.flat_map(id => api.get_json<Build>("/me/builds/{id}").assignments)
  check_assignments(assignments, boards: 50, substituted: 0)
  for each in assignments {
    if each.cap.set == set and common.caps[each.cap.line].label != each.cap.label {
      panic("a build didn't follow its cap")
    }
  }
}

fn use_the_largest() {
  var server = start()
  (_, api) = enter("/login", admin)
  (layout, question) = save_the_largest(api)

  // All of that is really on the disk.
  _ = exec.stop(server, :kill, 0s)
  server = start()

  sets = save_eight_sets(api, first: 0)
  plan_the_largest(api, layout, question, sets)
  build_the_largest(api, sets + save_eight_sets(api, first: 8), question.tolerances)
  correct_the_largest()
  stop(server)
}

// Saves the layout until the server refuses it with 507 ten times in a row. At the edge of its
// memory, it turns some large bodies away with 503 instead, and finds room for a few more.
fn save_until_full(api: web.Client, layout: web.Body) {
  var refusals = 0
  for _ in 0..1_000 {
    match status_of(api, "POST", "/layouts", layout) {
      201 => refusals = 0
      503 => {}
      507 => refusals += 1
      else => panic("a layout was refused, and not for lack of room")
    }

    if refusals == 10 { return }
  }

  panic("the server never filled up")
}

fn make_room_on_a_full_server() {
  small: List<exec.EnvVar> = [
    exec.EnvVar { name: "STET_MEMORY", value: "160MB" },
    exec.EnvVar { name: "DATA", value: "small" },
  ]
  var server = start(small)
  (mo_id, mo) = enter("/join", Login { ..admin, name: "mo" })
  (hog_id, hog) = enter("/join", Login { ..admin, name: "hog" })
  (_, ann) = enter("/join", Login { ..admin, name: "ann" })
  (root_id, root) = enter("/login", admin)
  promoted = status_of(root, "PUT", "/members/{mo_id}/role", :json(`{"role":"moderator"}`))
  if promoted != 204 { panic("Mo isn't a moderator") }

  layout = json.encode(largest_layout())
  for _ in 0..200 { _ = hog.post_json<Saved>("/layouts", layout) }
  save_until_full(ann, :json(layout))

  if status_of(mo, "DELETE", "/members/{hog_id}") != 204 { panic("a full server removes nobody") }
  _ = tasks.sleep(3s)

  // One layout might have fitted anyway, so save most of what was freed.
  _ = ann.post_json<Saved>("/layouts", layout)
  for _ in 0..150 { _ = mo.post_json<Saved>("/layouts", layout) }

  // A thief can't keep an admin's account by filling the server.
  save_until_full(root, :json(layout))
  stop(server)
  server = start(small, admin_name: "rescue")
  (_, rescue) = enter("/login", Login { ..admin, name: "rescue" })
  if status_of(rescue, "DELETE", "/members/{root_id}") != 204 { panic("the thief is still in") }
  stop(server)
}

fn main() {
  use_the_largest()
  make_room_on_a_full_server()
}
