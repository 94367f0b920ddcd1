import random
import unicode
import ./kit { Cap, Kit }
import ./owned { OwnedLine }
import ./samples { kit_of, problem_of }
import ./tolerance { Substitution, Tolerance }
import ./keycap

// The labels of the caps on the keys, or of the keys that are missing.
fn describe(problem: Problem) -> Text {
  match plan_for(problem) {
    :covered(_, pieces) => pieces.map(piece => problem.cap(piece).label).join(" ")
    :missing(keys) => "missing {keys.map(key => key.label).join(" ")}"
  }
}

test "a key takes its own cap, even if any other would do" {
  var problem = problem_of("Q W E", [kit_of("X E W Q")])
  problem.tolerances = [Tolerance { name: "Any label", labels: [Substitution {}] }]
  expect describe(problem) == "Q W E"
}

test "a key gives up its own cap if that covers the board" {
  allowed = [("Alt", "Option"), ("AltGr", "Alt")]
  expect describe(problem_of("Alt AltGr", [kit_of("Alt Option")], allowed)) == "Option Alt"
}

// Every key but the first has its very own cap, so leaving the first one bare would save two
// substitutions on each key. Drawn boards are too small to make that tempting.
test "every key takes two substitutions, if that's the only way to cover the board" {
  count = each(2, 40)
  keys = List.filled_by(count, at => Key { x: 0, y: 0, width: 1, row: "{at}", label: "{at}" })
  caps = List.filled_by(count, at => Cap { width: 1, row: "{at + 1}", label: "{at + 1}" })
  next = List.filled_by(count, at => Substitution { key: "{at}", cap: "{at + 1}" })
  problem = Problem {
    keys,
    kits: [Kit { name: "Shifted", shop: "Shop", price: 10, caps }],
    tolerances: [Tolerance { name: "Next", labels: next, rows: next }],
  }

  expect describe(problem) == caps.map(cap => cap.label).join(" ")
}

test "an exact cap in a kit that isn't bought isn't used" {
  expect describe(problem_of("Win", [kit_of("Win", 11), kit_of("Cmd")], [("Win", "Cmd")])) == "Cmd"
}

test "the odd keys that no kit has are named" {
  expect describe(problem_of("A Fn B B", [kit_of("A"), kit_of("B")])) == "missing Fn B"
  expect describe(problem_of("Fn Alt", [kit_of("Alt")], [("Fn", "Alt")])) == "missing Fn"
}

// A slow model, from the words of SPEC.md and README.md. It tries every way to put caps on keys.
// The values are few, so that keys often compete for a cap and prices often tie.

type Word = a | b | c
data Shape { is_wide: Bool, is_tall: Bool, row: Word, label: Word }
type Few = Int where 1 <= it <= 2
type Cents = Int where 0 <= it <= 2
type KeyNumber = Int where 0 <= it < 4

// Most lines are made from one of the keys, or the kits would seldom cover the board.
type Line =
  | exact(KeyNumber)
  | relabeled(KeyNumber, Word)
  | of_same_size(KeyNumber, Word, Word)
  | unrelated(Shape)

data SmallKit { price: Cents, lines: [(Line, Few); 3] }
type Free = Int where 0 <= it <= 2
type SmallSets = List<[(Line, Free); 2]> where it.size <= 2
data Rule { key: Word?, cap: Word? }
type Rules = List<Rule> where it.size <= 3
data SmallTolerance { rows: Rules, labels: Rules }
type SmallTolerances = List<SmallTolerance> where it.size <= 4

fn Line.shape(self, keys: [Shape]) -> Shape {
  match self {
    :exact(at) => keys[at]
    :relabeled(at, label) => Shape { ..keys[at], label }
    :of_same_size(at, row, label) => Shape { ..keys[at], row, label }
    :unrelated(shape) => shape
  }
}

fn Shape.cap(self, quantity: Few = 1) -> Cap {
  Cap {
    width: if @is_wide { 1.25 } else { 1 },
    height: if @is_tall { 2 } else { 1 },
    row: @row.name,
    label: @label.name,
    quantity,
  }
}

// Each key has a place of its own, so that two of one shape can be told apart.
fn Shape.key(self, at: Size) -> Key {
  Cap { width, height, row, label, .. } = @cap()
  Key { x: keycap.Units.units(at * 2_000), y: 0, width, height, row, label }
}

fn Rule.substitution(self) -> Substitution { Substitution { key: @key?.name, cap: @cap?.name } }

fn small_problem(shapes: [Shape], kits: [SmallKit], tolerances: [SmallTolerance]) -> Problem {
  Problem {
    keys: List.filled_by(shapes.size, at => shapes[at].key(at)),
    kits: kits.map(each => Kit {
      name: "Kit",
      shop: "Shop",
      price: kit.Money.units(each.price),
      caps: each.lines.map(((line, quantity)) => line.shape(shapes).cap(quantity)),
    }),
    tolerances: tolerances.map(each => Tolerance {
      name: "T",
      rows: each.rows.map(rule => rule.substitution()),
      labels: each.labels.map(rule => rule.substitution()),
    }),
  }
}

// Builds hold the rest of each line's two caps.
fn with_sets(take problem: Problem, shapes: [Shape], sets: SmallSets) -> Problem {
  Problem {
    ..problem,
    sets: sets.map(lines => lines.map(((line, free)) => OwnedLine {
      cap: line.shape(shapes).cap(2),
      free,
    })),
  }
}

fn model_swaps(rules: [Substitution], wanted: Str, offered: Str) -> Int? {
  if wanted == offered { return 0 }
  if rules.any(rule => (rule.key else wanted) == wanted and (rule.cap else offered) == offered) {
    1
  } else {
    none
  }
}

// How many substitutions it takes to put the cap on the key, or none if it can't go there.
fn model_fit(problem: Problem, key: Key, cap: Cap) -> Int? {
  if key.width != cap.width or key.height != cap.height { return none }
  rows = try model_swaps(problem.tolerances.flat_map(each => each.rows), key.row, cap.row)
  rows + try model_swaps(problem.tolerances.flat_map(each => each.labels), key.label, cap.label)
}

// The fewest bare keys, and then the fewest substitutions. `box` has each cap that's left, and how
// many of it.
fn model_best(problem: Problem, keys: [Key], edit box: List<(Cap, Int)>) -> (Int, Int) {
  key = keys.first() else return (0, 0)
  skipping = model_best(problem, keys[1..], edit box)
  var best = (skipping.0 + 1, skipping.1)
  for at in 0..box.size {
    if box[at].1 == 0 { continue }
    swaps = model_fit(problem, key, box[at].0) else continue
    box[at].1 -= 1
    rest = model_best(problem, keys[1..], edit box)
    best = min(best, (rest.0, rest.1 + swaps))
    box[at].1 += 1
  }

  best
}

// `bought` has positions on the shortlist. The member's free caps are always at hand.
fn model_buying(problem: Problem, keys: [Key], bought: [Int]) -> (Int, Int) {
  var box = bought.flat_map(at => problem.kits[at].caps.map(cap => (cap, Int(cap.quantity))))
  for lines in problem.sets { box += lines.map(line => (line.cap, Int(line.free))) }
  model_best(problem, keys, edit box)
}

fn positions_where(count: Size, is_wanted: fn(Int) -> Bool) -> List<Int> {
  List.filled_by(count, at => Int(at)).filter(is_wanted)
}

// The total and the kits of the order that wins: the cheapest, then the one with the fewest kits,
// and then the one whose kits come first.
fn model_order(problem: Problem) -> (Int, List<Int>)? {
  var orders = List<(Int, Int, List<Int>)>()
  for mask in 0..1 << problem.kits.size {
    bought = positions_where(problem.kits.size, at => ((mask >> at) & 1) == 1)
    if model_buying(problem, problem.keys, bought).0 > 0 { continue }
    orders.push((bought.sum(at => problem.kits[at].price.units), bought.size, bought))
  }

  (total, _, bought) = try orders.min()
  (total, bought)
}

fn expect_same_as_model(problem: Problem) {
  match plan_for(problem) {
    :missing(missing) => {
      expect model_order(problem) is none
      expect missing == problem.keys.filter(key => missing.has(key))

      // As few keys are missing as can be, the others can all be covered at once, and leaving out
      // other keys wouldn't save a substitution.
      every_kit = positions_where(problem.kits.size, _ => true)
      (bare, swaps) = model_buying(problem, problem.keys, every_kit)
      expect missing.size == bare
      expect model_buying(problem, problem.keys.filter(key => not missing.has(key)), every_kit)
        == (0, swaps)
    }
    :covered(order, pieces) => {
      bought = positions_where(problem.kits.size, at => order.buys[at])
      expect model_order(problem) == (order.total.units, bought)
      var swaps = 0
      for at, key in problem.keys {
        swaps += model_fit(problem, key, problem.cap(pieces[at])) else panic("the cap doesn't fit")
      }

      expect model_buying(problem, problem.keys, bought) == (0, swaps)
    }
  }
}

// It takes four kits for the first and the last to tie with the two between them.
test "a plan agrees with trying every assignment" (
  shapes: [Shape; 4],
  kits: [SmallKit; 4],
  tolerances: SmallTolerances,
) {
  expect_same_as_model(small_problem(shapes, kits, tolerances))
}

test "a plan with the member's own caps agrees with trying every assignment" (
  shapes: [Shape; 4],
  kits: [SmallKit; 3],
  sets: SmallSets,
  tolerances: SmallTolerances,
) {
  shortlist = kits[..each(0, 1, 3)]
  expect_same_as_model(with_sets(small_problem(shapes, shortlist, tolerances), shapes, sets))
}

// Puts a dot above a word, in either of Unicode's spellings.
fn with_dot(word: Str, edit rng: random.Rng) -> Text {
  apart = "{word}\u{307}"
  if rng.below(2) == 0 { apart } else { unicode.nfc(apart) }
}

fn add_dot(edit substitution: Substitution, edit rng: random.Rng) {
  if substitution.key is some(word) { substitution.key = with_dot(word, edit rng) }
  if substitution.cap is some(word) { substitution.cap = with_dot(word, edit rng) }
}

test "a plan doesn't depend on how each label and row shape is spelled" (
  shapes: [Shape; 4],
  kits: [SmallKit; 4],
  tolerances: SmallTolerances,
  seed: u64,
) {
  plain = small_problem(shapes, kits, tolerances)
  var dotted = copy plain, rng = random.new(seed)
  for edit key in dotted.keys {
    key.row = with_dot(key.row, edit rng)
    key.label = with_dot(key.label, edit rng)
  }

  for edit listed in dotted.kits {
    for edit cap in listed.caps {
      cap.row = with_dot(cap.row, edit rng)
      cap.label = with_dot(cap.label, edit rng)
    }
  }

  for edit picked in dotted.tolerances {
    for edit substitution in picked.rows { add_dot(edit substitution, edit rng) }
    for edit substitution in picked.labels { add_dot(edit substitution, edit rng) }
  }

  match plan_for(plain) {
    :covered(order, pieces) => expect plan_for(dotted) == :covered(order, pieces)
    :missing(keys) => expect plan_for(dotted) is :missing(found)
      and found.map(key => key.x) == keys.map(key => key.x)
  }
}
