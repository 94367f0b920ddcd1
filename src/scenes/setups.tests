// The people and the catalogs that scenes start from.
import server/scenarios { TestClient, anonymous }
import ../access { Role }
import ./bodies { base_kit, kit_json, layout_json, pad, super_for_win, win_kit }
import ./steps { add, log_in, sign_up, sign_up_as, with_server }

// The last two have no account until the settings name them.
pub table Person | first_role: Role? {
  root           | :admin
  mo             | :moderator
  may            | :moderator
  val            | :vendor
  ann            | :member
  rescue         | none
  backup         | none
}

// A client for each Person, in their order. Those without an account are guests.
pub fn sign_up_everyone() -> List<TestClient> {
  Person.all.map(person => {
    role = person.first_role else return anonymous()
    if person is :root { log_in("root") } else { sign_up_as(role.name, person.name) }
  })
}

// Ann, who owns nothing yet, and the ids of Bob's layouts, Val's kits and Mo's tolerances.
pub data Catalog {
  ann: TestClient,
  bob: TestClient,
  val: TestClient,
  mo: TestClient,
  one: Text,
  duo: Text,
  trio: Text,
  pad: Text,
  full: Text,
  alphas: Text,
  mods: Text,
  gift: Text,
  base: Text,
  win: Text,
  blanks: Text,
  super_for_win: Text,
}

// A scene with a race or with faults adds just the rows that it needs instead. The less it sets up,
// the more orders and faults are tried.
pub fn with_catalog(scenario: fn(Catalog)) {
  with_server(() => {
    (bob, val, mo) = (sign_up("bob"), sign_up_as("vendor", "val"), sign_up_as("moderator", "mo"))
    scenario(Catalog {
      ann: sign_up("ann"),
      one: add(bob, "/layouts", layout_json("A")),
      duo: add(bob, "/layouts", layout_json("A B")),
      trio: add(bob, "/layouts", layout_json("A B Shift")),
      pad: add(bob, "/layouts", pad),
      full: add(val, "/kits", kit_json("A B Shift", "50")),
      alphas: add(val, "/kits", kit_json("A B", "40")),
      mods: add(val, "/kits", kit_json("Shift", "15")),
      gift: add(val, "/kits", kit_json("A B", "0")),
      base: add(val, "/kits", base_kit),
      win: add(val, "/kits", win_kit),
      blanks: add(mo, "/tolerances", `{"name":"Blanks","labels":[{"cap":""}]}`),
      super_for_win: add(mo, "/tolerances", super_for_win),
      bob,
      val,
      mo,
    })
  })
}

// Gives Ann and her layout One.
pub fn with_builder(scenario: fn(TestClient, Text)) {
  with_server(() => {
    ann = sign_up("ann")
    scenario(ann, add(ann, "/layouts", layout_json("A")))
  })
}
