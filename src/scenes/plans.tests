// Asking what to buy.
import server/scenarios { anonymous }
import ./bodies {
  base_kit, copy_json, kit_json, layout_json, pad, question_json, set_json, super_for_win, win_kit,
}
import ./replies { outcome, placed, refusal }
import ./setups { Catalog, with_catalog }
import ./steps { add, ask, log_in, send_at_once, sign_up, sign_up_as, with_server }

// With kits

test "a member learns of the odd key, and covers it with a second kit" with scenarios {
  with_catalog(catalog => {
    Catalog { ann, base, win, .. } = catalog
    short = ask(ann, catalog.pad, [base])
    expect short.status() == 200 and short.text_at("result") == "not_covered"
    expect short.int_at("missing.size") == 1 and short.text_at("missing.0.label") == "Win"

    both = ask(ann, catalog.pad, [base, win])
    expect both.text_at("result") == "covered" and both.json_at("total") == "86.50"
    expect both.int_at("kits.size") == 2 and both.int_at("assignments.size") == 3
    expect [0, 1, 2].map(at => both.text_at("assignments.{at}.cap.kit")) == [base, win, base]
    expect [0, 1, 2].map(at => both.int_at("assignments.{at}.cap.line")) == [0, 0, 2]
  })
}

test "a tolerance saves a kit, and the plan says what's substituted" with scenarios {
  with_catalog(catalog => {
    Catalog { ann, base, win, .. } = catalog
    plan = ask(ann, catalog.pad, [win, base], tolerances: [catalog.super_for_win])
    expect plan.json_at("total") == "80.50"
    expect plan.int_at("kits.size") == 1 and plan.text_at("kits.0.id") == base
    expect plan.text_at("assignments.1.key.label") == "Win"
    expect plan.text_at("assignments.1.cap.label") == "Super"
    expect plan.json_at("assignments.1.substituted") == `["label"]`
    expect plan.json_at("assignments.0.substituted") == "[]"
  })
}

test "a key's Ö takes a cap's Ö, even if one was sent as an O and two dots" with scenarios {
  with_server(() => {
    vi = sign_up_as("vendor", "vi")
    layout = add(vi, "/layouts", pad.replace("Win", "\u{d6}"))
    kit = add(vi, "/kits", base_kit.replace("Super", "O\u{308}"))
    plan = ask(vi, layout, [kit])
    expect plan.text_at("result") == "covered"
    expect plan.json_at("assignments.1.substituted") == "[]"
    expect plan.text_at("assignments.1.cap.label") == "O\u{308}"
  })
}

test "a label that differs in case, or by an invisible character, is another label" with scenarios {
  with_server(() => {
    root = log_in("root")
    board = add(root, "/layouts", layout_json("Esc"))
    kits = ["ESC", "Esc\u{200b}"].map(label => add(root, "/kits", kit_json(label, "5")))
    expect outcome(ask(root, board, kits)) == "missing Esc"
  })
}

test "a tie goes to the earlier kit, even if a later one needs no substitution" with scenarios {
  with_catalog(catalog => {
    Catalog { ann, val, blanks, .. } = catalog
    board = add(ann, "/layouts", layout_json("Esc"))
    blank = add(val, "/kits", kit_json("_", "40"))
    exact = add(val, "/kits", kit_json("Esc", "40"))
    for (first, second, substituted) in [(blank, exact, `["label"]`), (exact, blank, "[]")] {
      plan = ask(ann, board, [first, second], tolerances: [blanks])
      expect outcome(plan) == "40.00 {first}" and placed(plan) == ["kit {first} 0 {substituted}"]
    }
  })
}

// The claims on `answer` end at its result, so this is what holds the JSON's names and numbers.
test "a plan's JSON has every field that README.md promises" with scenarios {
  with_server(() => {
    vi = sign_up_as("vendor", "vi")
    key = `{"x":1.000,"y":0.500,"width":1.250,"height":2.000,"row":"R2","label":"Enter"}`
    layout = add(vi, "/layouts", `{"name":"Enter","keys":[KEY]}`.replace("KEY", key))
    kit = add(
      vi,
      "/kits",
      `
        {"name":"Tall","shop":"Odd Keys","price":4.5,"caps":[
          {"width":1.25,"row":"R2","label":"Enter"},
          {"width":1.25,"height":2,"row":"R3","label":"Return"}]}
        `,
    )
    anything = add(log_in("root"), "/tolerances", `{"name":"Any","labels":[{}],"rows":[{}]}`)
    expect ask(vi, layout, [kit]).body
      == `{"result":"not_covered","missing":[KEY]}`.replace("KEY", key)

    covered = `{"result":"covered","total":4.50,`
      + `"kits":[{"id":"KIT","name":"Tall","shop":"Odd Keys","price":4.50}],`
      + `"assignments":[{"key":KEY,`
      + `"cap":{"kit":"KIT","line":1,"width":1.250,"height":2.000,"row":"R3","label":"Return"},`
      + `"substituted":["row","label"]}]}`
    expect ask(vi, layout, [kit], tolerances: [anything]).body
      == covered.replace("KEY", key).replace("KIT", kit)
  })
}

test "a plan is for the selected arrangement, which mustn't overlap" with scenarios {
  with_catalog(catalog => {
    Catalog { ann, base, win, .. } = catalog
    split = ask(ann, catalog.pad, [base, win], choices: [("space", "split")])
    expect split.int_at("missing.size") == 2 and split.json_at("missing.1.width") == "1.250"

    clash = ask(ann, catalog.pad, [base], choices: [("space", "split"), ("corner", "fn")])
    expect clash.status() == 422 and clash.text_at("error") == "overlap"
  })
}

test "a question that names something wrong is refused" with scenarios {
  with_catalog(catalog => {
    Catalog { ann, base, .. } = catalog
    expect ask(anonymous(), catalog.pad, [base]).status() == 401
    expect ask(ann, "gone", [base]).status() == 404
    expect ask(ann, catalog.pad, [base, "gone"]).text_at("field") == "kits[1]"
    expect ask(ann, catalog.pad, [base], tolerances: ["gone"]).text_at("error")
      == "unknown_tolerance"
    expect ask(ann, catalog.pad, []).status() == 400
    expect ask(ann, catalog.pad, List.filled_by(9, at => "{at}")).status() == 400
  })
}

test "a plan takes at most 50 tolerances" with scenarios {
  with_catalog(catalog => {
    Catalog { ann, mo, one, alphas, .. } = catalog
    tolerances = List.filled_by(51, _ => add(mo, "/tolerances", super_for_win))
    expect ask(ann, one, [alphas], tolerances: tolerances[..50]).status() == 200
    expect ask(ann, one, [alphas], tolerances: tolerances).status() == 400
  })
}

test "a plan that races with a vendor's edit sees the old kit or the new one" with scenarios {
  with_server(() => {
    (ann, vi) = (sign_up("ann"), sign_up_as("vendor", "vi"))
    layout = add(vi, "/layouts", pad)
    (base, win) = (add(vi, "/kits", base_kit), add(vi, "/kits", win_kit))
    improved = base_kit.replace("Super", "Win").replace("80.50", "82")
    asking = ann.new_request("POST", "/layouts/{layout}/plan", question_json([base, win]))
    replies = send_at_once([asking, vi.new_request("PUT", "/kits/{base}", improved), asking])

    for plan in [replies[0], replies[2]] {
      expect (plan.json_at("total"), plan.int_at("kits.size")) is ("86.50", 2) | ("82.00", 1)
    }

    expect ask(ann, layout, [base, win]).json_at("total") == "82.00"
  })
}

// With sets

test "a member who owns the alphas buys just the mods" with scenarios {
  with_catalog(catalog => {
    Catalog { ann, alphas, mods, full, .. } = catalog
    expect outcome(ask(ann, catalog.trio, [alphas, mods, full])) == "50.00 {full}"

    set = add(ann, "/me/sets", copy_json(alphas))
    plan = ask(ann, catalog.trio, [alphas, mods, full], sets: [set])
    expect outcome(plan) == "15.00 {mods}"
    expect placed(plan) == ["set {set} 0 []", "set {set} 1 []", "kit {mods} 0 []"]
    expect plan.json_at("assignments.1.cap")
      == `{"set":"ID","line":1,"width":1.000,"height":1.000,"row":"R1","label":"B"}`.replace(
        "ID",
        set,
      )

    expect outcome(ask(ann, catalog.trio, sets: [set])) == "missing Shift"
    empty_shortlist = `{"kits":[],"sets":["ID"]}`.replace("ID", set)
    expect outcome(ann.post("/layouts/{catalog.duo}/plan", empty_shortlist)) == "0.00"
    no_sets = `{"kits":["ID"],"sets":[]}`.replace("ID", alphas)
    expect outcome(ann.post("/layouts/{catalog.duo}/plan", no_sets)) == "40.00 {alphas}"
  })
}

test "own caps fit by a kit's rules, and give way to bought ones that fit better" with scenarios {
  with_catalog(catalog => {
    Catalog { ann, mods, full, blanks, .. } = catalog
    set = add(ann, "/me/sets", set_json("_*2 Shift").replace("1.750", "1.5"))
    expect outcome(ask(ann, catalog.trio, sets: [set], tolerances: [blanks])) == "missing Shift"

    cheap = ask(ann, catalog.trio, [full, mods], sets: [set], tolerances: [blanks])
    blank = `set ID 0 ["label"]`.replace("ID", set)
    expect outcome(cheap) == "15.00 {mods}" and placed(cheap) == [blank, blank, "kit {mods} 0 []"]

    exact = ask(ann, catalog.trio, [full], sets: [set], tolerances: [blanks])
    expect outcome(exact) == "50.00 {full}"
    expect placed(exact) == [0, 1, 2].map(line => "kit {full} {line} []")
    expect outcome(ask(ann, catalog.trio, [full, mods], sets: [set])) == "50.00 {full}"
  })
}

test "a plan names a kit or a set, and up to 16 different sets of the member's own" with scenarios {
  with_catalog(catalog => {
    Catalog { ann, one, .. } = catalog
    sets = List.filled_by(17, _ => add(ann, "/me/sets", set_json("A")))
    expect outcome(ask(ann, one, sets: sets[..16])) == "0.00"
    with_copies = ask(ann, one, [catalog.mods, catalog.mods], sets: sets[..15])
    expect refusal(with_copies) == "400 bad_request" and with_copies.text_at("field") == "sets"
    expect ask(ann, one, sets: sets).status() == 400
    expect ask(ann, one, sets: [sets[0], sets[0]]).status() == 400
    for body in [`{}`, `{"kits":[]}`, `{"sets":[]}`, `{"kits":[],"sets":[]}`] {
      refused = ann.post("/layouts/{one}/plan", body)
      expect refusal(refused) == "400 bad_request" and refused.text_at("field") == "kits"
    }

    for unknown in [add(catalog.bob, "/me/sets", set_json("A")), "", "0".repeat(100_000)] {
      refused = ask(ann, one, sets: [sets[0], unknown])
      expect refusal(refused) == "422 unknown_set" and refused.text_at("field") == "sets[1]"
    }
  })
}

// With copies of a kit

test "a cheap kit is bought twice if it's named twice, and only then" with scenarios {
  with_catalog(catalog => {
    Catalog { ann, val, .. } = catalog
    board = add(ann, "/layouts", layout_json("A A"))
    (one, two) = (add(val, "/kits", kit_json("A", "5")), add(val, "/kits", kit_json("A*2", "90")))
    for last in [two, one] {
      plan = ask(ann, board, [one, one, last])
      expect outcome(plan) == "10.00 {one} {one}"
        and placed(plan) == List.filled(2, "kit {one} 0 []")
    }

    expect outcome(ask(ann, board, [one, two])) == "90.00 {two}"
    expect outcome(ask(ann, board, [one])) == "missing A"
    expect outcome(ask(ann, board, List.filled(8, one))) == "10.00 {one} {one}"
    expect ask(ann, board, List.filled(9, one)).status() == 400
  })
}

test "each copy counts as a kit, in a tie and for the missing keys" with scenarios {
  with_catalog(catalog => {
    Catalog { ann, val, .. } = catalog
    (board, set) =
      (add(ann, "/layouts", layout_json("A A A A A")), add(ann, "/me/sets", set_json("A")))
    (pair, five) =
      (add(val, "/kits", kit_json("A*2", "4")), add(val, "/kits", kit_json("A*5", "12")))
    shortlist = [pair, pair, pair, five]
    expect outcome(ask(ann, board, shortlist)) == "12.00 {five}"
    expect outcome(ask(ann, board, shortlist, sets: [set])) == "8.00 {pair} {pair}"
    expect outcome(ask(ann, board, [pair, pair])) == "missing A"
    expect ask(ann, board, shortlist, sets: [set, set]).status() == 400
  })
}

test "the copies that a plan buys are in the shortlist's order" with scenarios {
  with_catalog(catalog => {
    Catalog { ann, alphas, mods, .. } = catalog
    board = add(ann, "/layouts", layout_json("A Shift Shift"))
    expect outcome(ask(ann, board, [mods, alphas, alphas, mods, mods]))
      == "70.00 {mods} {alphas} {mods}"
  })
}
