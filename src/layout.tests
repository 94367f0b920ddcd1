fn key(x: Position, y: Position, width: Length = 1, height: Length = 1) -> Key {
  Key { x, y, width, height, row: "R1", label: "" }
}

// Returns the code of the refusal, or "ok".
fn outcome(attempt: fn() fails error.Error) -> Text {
  attempt() catch e { return e.client_code() }
  "ok"
}

fn placing(keys: [Key]) -> Text {
  outcome(() => { _ = Board(copy keys) })
}

test "keys may touch, but may not share even a sliver" {
  expect placing([key(0, 0, 1.25), key(1.25, 0), key(0, 1), key(2.25, 1)]) == "ok"
  expect placing([key(0, 0, 1.25), key(1.249, 0)]) == "overlap"
  expect placing([key(0, 0.999), key(0, 0)]) == "overlap"
}

test "a key overlaps one that it repeats, contains or crosses" {
  expect placing([key(3, 3), key(9, 9), key(3, 3)]) == "overlap"
  expect placing([key(2, 0), key(0, 0, 6.25)]) == "overlap"
  expect placing([key(1, 0, 1, 3), key(0, 1, 3, 1)]) == "overlap"
}

fn option(name: Name, first: [Key], second: [Key]) -> Option {
  Option {
    name,
    choices: [Choice { name: "first", keys: first }, Choice { name: "second", keys: second }],
  }
}

fn layout_with(options: Options) -> Layout { Layout { name: "Pad", keys: [key(0, 0)], options } }

fn selecting(layout: Layout, option_name: Str, choice_name: Str) -> Text {
  outcome(() => {
    _ = layout.arrange(Map.of_pairs([(option_name, choice_name)]))
  })
}

test "an arrangement has the fixed keys, and one choice of each option" {
  layout = layout_with([
    option("space", [key(0, 1, 2)], [key(0, 1), key(1, 1)]),
    option("knob", [key(5, 0)], []),
  ])
  expect layout.arrange(Map()).keys == [key(0, 0), key(0, 1, 2), key(5, 0)]
  expect layout.arrange(Map.of_pairs([("space", "second")])).keys
    == [key(0, 0), key(0, 1), key(1, 1), key(5, 0)]
  expect layout.arrange(Map.of_pairs([("knob", "second")])).keys == [key(0, 0), key(0, 1, 2)]
  expect selecting(layout, "spcae", "second") == "unknown_option"
  expect selecting(layout, "space", "third") == "unknown_choice"
}

test "choices that overlap can be offered, but not selected together" {
  layout = layout_with([option("a", [key(1, 0)], []), option("b", [], [key(1.5, 0)])])
  layout.validate()
  expect selecting(layout, "b", "second") == "overlap"
  expect layout.arrange(Map.of_pairs([("a", "second"), ("b", "second")])).keys.size == 2
}

test "a layout is refused if its defaults overlap, or a choice could never be built" {
  layout = each(
    layout_with([option("a", [key(1, 0)], []), option("b", [key(1.5, 0)], [])]),
    layout_with([option("a", [], [key(0.5, 0)])]),
    layout_with([option("a", [], [key(1, 0), key(1.5, 0)])]),
  )
  expect outcome(() => layout.validate()) == "overlap"
}

fn row_of(count: Size) -> List<Key> { List.filled_by(count, i => key(Units.units(i * 1_000), 1)) }

test "a layout has at most 300 keys, counting every choice" {
  layout_with([option("a", row_of(150), row_of(149))]).validate()
  crowded = layout_with([option("a", row_of(150), row_of(150))])
  expect outcome(() => crowded.validate()) == "too_many_keys"
}
