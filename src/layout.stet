// A keyboard's layout: where its keys are, and which cap each one needs.
import error
import json { Json }
import ./keycap { are_distinct, Label, Length, Name, RowShape, Units }
import ./unknown

pub const max_keys = 300

pub type Position = Units where 0 <= it <= 1_000

// x and y are the key's top left corner.
pub data Key is Json {
  x: Position,
  y: Position,
  width: Length,
  height: Length = 1,
  row: RowShape,
  label: Label,
}

// One way to fill an option, such as "split". It may have no keys, as for a blocker or a knob.
pub data Choice is Json { name: Name, keys: List<Key> }

pub type Choices = List<Choice>
  where 1 <= it.size <= 20 and are_distinct(it.map(each => each.name)),
    "must have 1 to 20 choices, with different names"

// A part of the board that can be built in several ways, such as "space bar". The first choice is
// the default.
pub data Option is Json { name: Name, choices: Choices }

pub type Options = List<Option>
  where it.size <= 50 and are_distinct(it.map(each => each.name)),
    "must have at most 50 options, with different names"

pub type FixedKeys = List<Key> where not it.is_empty(), "must have a key"

// `keys` are in every arrangement.
pub data Layout is Json { name: Name, keys: FixedKeys, options: Options = [] }

// The name of a choice, under the name of its option.
pub type Selection = Map<Text, Text>

// The keys of one arrangement.
pub type Board { pub readonly keys: List<Key> }
  claim are_apart(@keys)

pub spec fn are_apart(keys: [Key]) -> Bool {
  every j in 0..keys.size {
    every i in 0..j { not overlap(keys[i], keys[j]) }
  }
}

// Whether the key is over a point, which is given in thousandths of a unit.
spec fn is_over(key: Key, x: Int, y: Int) -> Bool {
  key.x.units <= x < key.x.units + key.width.units
    and key.y.units <= y < key.y.units + key.height.units
}

// Keys that only touch along an edge don't overlap.
fn overlap(a: Key, b: Key) -> Bool {
  claim result == any x: Int {
    any y: Int { is_over(a, x, y) and is_over(b, x, y) }
  }

  // If they share any point, they share this corner.
  spec x = max(a.x.units, b.x.units)
  spec y = max(a.y.units, b.y.units)
  is_shared =
    a.x < b.x + b.width and b.x < a.x + a.width and a.y < b.y + b.height and b.y < a.y + a.height
  prove is_shared == (is_over(a, x, y) and is_over(b, x, y))
  is_shared
}

pub fn Board.new(take keys: List<Key>) -> Board {
  claim succeeds == are_apart(old keys)
  claim if succeeds { result.keys == old keys }

  for j, b in keys {
    for a in keys[..j] {
      if overlap(a, b) {
        fail error.new(
          422,
          "the keys at ({a.x}, {a.y}) and ({b.x}, {b.y}) overlap",
          code: "overlap",
        )
      }
    }
  }

  Board { keys }
}

// The choice that a selection makes, or none if it names one that the option doesn't have.
spec fn Option.selected(self, selection: Selection) -> Choice? {
  name = selection.get(@name) else return @choices.first()
  @choices.first_where(choice => choice.name == name)
}

spec fn Option.selected_keys(self, selection: Selection) -> [Key] {
  if @selected(selection) is some(choice) { choice.keys } else { [] }
}

// The fixed keys, followed by those of each option's selected or default choice.
pub spec fn Layout.selected_keys(self, selection: Selection) -> [Key] {
  @keys + @options.flat_map(option => option.selected_keys(selection))
}

// Whether the layout has every option and choice that the selection names, and no two of the
// selected keys overlap.
pub spec fn Layout.can_arrange(self, selection: Selection) -> Bool {
  (every name, _ in selection { @options.any(option => option.name == name) })
    and (every option in @options { option.selected(selection) is not none })
    and are_apart(@selected_keys(selection))
}

pub fn Layout.arrange(self, selection: Selection) -> Board {
  claim succeeds == @can_arrange(selection)
  claim if succeeds { result.keys == @selected_keys(selection) }

  for name, _ in selection {
    if not @options.any(option => option.name == name) {
      fail unknown.refusal(:option, "choices.{name}")
    }
  }

  var keys: List<Key> = copy @keys
  for done, option in @options {
    invariant keys == @keys + @options[..done].flat_map(each => each.selected_keys(selection))

    name = selection.get(option.name) else option.choices[0].name
    choice = option.choices.first_where(each => each.name == name)
      else fail unknown.refusal(:choice, "choices.{option.name}")
    keys.extend(choice.keys)
  }

  Board(keys)
}

// Whether the layout is fit for the catalog. Choices of different options may overlap, since a
// member needn't select them together. But the defaults may not, and a choice that overlaps itself
// or a fixed key could never be built.
spec fn Layout.is_fit(self) -> Bool {
  @keys.size + @options.sum(option => option.choices.sum(choice => choice.keys.size)) <= 300
    and are_apart(@keys + @options.flat_map(option => option.choices[0].keys))
    and every option in @options {
      every choice in option.choices { are_apart(@keys + choice.keys) }
    }
}

fn Layout.validate(self) {
  claim succeeds == @is_fit()

  key_count = @keys.size + @options.sum(option => option.choices.sum(choice => choice.keys.size))
  if key_count > max_keys {
    fail error.new(422, "a layout has at most {max_keys} keys in all", code: "too_many_keys")
  }

  prove @selected_keys(Map()) == @keys + @options.flat_map(option => option.choices[0].keys)
  _ = @arrange(Map())
  prove are_apart(@keys)
  for done, option in @options {
    invariant every seen in @options[..done] {
      every choice in seen.choices { are_apart(@keys + choice.keys) }
    }

    for at, choice in option.choices {
      invariant every seen in option.choices[..at] { are_apart(@keys + seen.keys) }

      if not choice.keys.is_empty() { _ = Board(copy @keys + choice.keys) }
      prove if choice.keys.is_empty() { @keys + choice.keys == @keys }
    }
  }
}

pub fn Layout.is_valid(self) -> Bool {
  claim result == @is_fit()

  @validate() catch _ { return false }
  true
}

// Lets a route validate a layout before its change begins, and still prove `State.rules`.
pub type Validated { layout: Layout }
  claim @layout.is_fit()

pub fn Validated.new(take layout: Layout) -> Validated {
  claim succeeds == (old layout).is_fit()
  claim if succeeds { result.value() == old layout }

  layout.validate()
  Validated { layout }
}

pub fn Validated.value(self) -> Layout { @layout }
