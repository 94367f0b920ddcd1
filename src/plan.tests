import ./kit { Kit }
import ./samples { build_of, kit_of }
import ./tolerance { Substitution, Tolerance }
import ./keycap

// The labels of the caps on the keys, or of the keys that are missing.
fn describe(build: Build) -> Text {
  match plan_for(build) {
    :covered(_, pieces) => pieces.map(piece => build.cap(piece).label).join(" ")
    :missing(keys) => "missing {keys.map(key => key.label).join(" ")}"
  }
}

test "a key takes its own cap, even if any other would do" {
  var build = build_of("Q W E", [kit_of("X E W Q")])
  build.tolerances = [Tolerance { name: "Any label", labels: [Substitution {}] }]
  expect describe(build) == "Q W E"
}

test "a key gives up its own cap if that covers the board" {
  allowed = [("Alt", "Option"), ("AltGr", "Alt")]
  expect describe(build_of("Alt AltGr", [kit_of("Alt Option")], allowed)) == "Option Alt"
}

test "an exact cap in a kit that isn't bought isn't used" {
  expect describe(build_of("Win", [kit_of("Win", 11), kit_of("Cmd")], [("Win", "Cmd")])) == "Cmd"
}

test "the odd keys that no kit has are named" {
  expect describe(build_of("A Fn B B", [kit_of("A"), kit_of("B")])) == "missing Fn B"
  expect describe(build_of("Fn Alt", [kit_of("Alt")], [("Fn", "Alt")])) == "missing Fn"
}

// A slow model, from the words of SPEC.md. It tries every way to put caps on keys. The values are
// few, so that keys often compete for a cap and prices often tie.

type Word = a | b | c
data Shape { is_wide: Bool, is_high_row: Bool, label: Word }
type Few = Int where 1 <= it <= 2
data SmallKit { price: Few, lines: [(Shape, Few); 3] }
data Rule { is_for_rows: Bool, key: Word?, cap: Word? }

fn Shape.width(self) -> keycap.Length {
  if @is_wide { 1.25 } else { 1 }
}

fn Shape.row(self) -> Text {
  if @is_high_row { "a" } else { "b" }
}

fn small_build(shapes: [Shape], kits: [SmallKit], rules: [Rule]) -> Build {
  Build {
    keys: shapes.map(it => Key {
      x: 0,
      y: 0,
      width: it.width(),
      row: it.row(),
      label: it.label.name,
    }),
    kits: kits.map(each => Kit {
      name: "Kit",
      shop: "Shop",
      price: kit.Money.units(each.price),
      caps: each.lines.map(((it, quantity)) => Cap {
        width: it.width(),
        row: it.row(),
        label: it.label.name,
        quantity,
      }),
    }),
    tolerances: rules.map(rule => {
      swap = Substitution { key: rule.key?.name, cap: rule.cap?.name }
      if rule.is_for_rows {
        Tolerance { name: "T", rows: [swap] }
      } else {
        Tolerance { name: "T", labels: [swap] }
      }
    }),
  }
}

fn model_swaps(rules: [Substitution], wanted: Str, offered: Str) -> Int? {
  if wanted == offered { return 0 }
  if rules.any(rule => (rule.key else wanted) == wanted and (rule.cap else offered) == offered) {
    1
  } else {
    none
  }
}

// How many substitutions it takes to put the cap on the key, or none if it can't go there.
fn model_fit(build: Build, key: Key, cap: Cap) -> Int? {
  if key.width != cap.width { return none }
  rows = try model_swaps(build.tolerances.flat_map(each => each.rows), key.row, cap.row)
  rows + try model_swaps(build.tolerances.flat_map(each => each.labels), key.label, cap.label)
}

// The fewest bare keys, and then the fewest substitutions, from the key `from` on.
fn model_best(build: Build, from: Size, edit box: List<Cap>) -> (Int, Int) {
  if from == build.keys.size { return (0, 0) }
  skipping = model_best(build, from + 1, edit box)
  var best = (skipping.0 + 1, skipping.1)
  for at in 0..box.size {
    swaps = model_fit(build, build.keys[from], box[at]) else continue
    cap = box.remove(at)
    rest = model_best(build, from + 1, edit box)
    best = min(best, (rest.0, rest.1 + swaps))
    box.insert(at, cap)
  }

  best
}

fn model_buying(build: Build, is_bought: fn(Int) -> Bool) -> (Int, Int) {
  var box = List<Cap>()
  for at, each in build.kits {
    if is_bought(at) {
      for cap in each.caps { box.grow_by(cap.quantity, cap) }
    }
  }

  model_best(build, 0, edit box)
}

fn model_cheapest(build: Build) -> Int? {
  var totals = List<Int>()
  for mask in 0..1 << build.kits.size {
    if model_buying(build, at => ((mask >> at) & 1) == 1).0 > 0 { continue }
    var total = 0
    for at, each in build.kits { total += ((mask >> at) & 1) * each.price.units }
    totals.push(total)
  }

  totals.min()
}

test "a plan agrees with trying every assignment" (
  shapes: [Shape; 4],
  kits: [SmallKit; 3],
  rules: [Rule; 4],
) {
  build = small_build(shapes, kits, rules)
  match plan_for(build) {
    :missing(keys) => {
      expect model_cheapest(build) is none
      expect keys.size == model_buying(build, _ => true).0
    }
    :covered(order, pieces) => {
      expect model_cheapest(build) == order.total.units
      var swaps = 0
      for at, key in build.keys {
        swaps += model_fit(build, key, build.cap(pieces[at])) else panic("the cap doesn't fit")
      }

      expect model_buying(build, at => order.buys[at]) == (0, swaps)
    }
  }
}
