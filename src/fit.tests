const win = Key { x: 0, y: 0, width: 1.25, row: "R4", label: "Win" }

const caps: List<Cap> = [
  Cap { width: 1.25, row: "R4", label: "Win" },
  Cap { width: 1.25, row: "R4", label: "Super" },
  Cap { width: 1.25, row: "R3", label: "Win" },
  Cap { width: 1.25, row: "R3", label: "Super" },
  Cap { width: 1.25, row: "R4", label: "Cmd" },
  Cap { width: 1.251, row: "R4", label: "Win" },
  Cap { width: 1.25, height: 2, row: "R4", label: "Win" },
]

fn fitting_caps(key: Key, offered: [Cap], tolerances: [Tolerance]) -> List<Size> {
  candidates([key], offered, tolerances)[0]
}

fn label_rule(key: Text?, cap: Text?) -> Tolerance {
  Tolerance { name: "Labels", labels: [Substitution { key, cap }] }
}

fn row_rule(key: Text?, cap: Text?) -> Tolerance {
  Tolerance { name: "Rows", rows: [Substitution { key, cap }] }
}

test "with no tolerance, only the very same cap fits" { expect fitting_caps(win, caps, []) == [0] }

test "a cap that differs in two ways needs both to be allowed" {
  expect fitting_caps(win, caps, [label_rule("Win", "Super")]) == [0, 1]
  expect fitting_caps(win, caps, [row_rule("R4", "R3")]) == [0, 2]
  expect fitting_caps(win, caps, [label_rule("Win", "Super"), row_rule("R4", "R3")]) == [0, 1, 2, 3]
}

test "a substitution goes one way, and doesn't chain" {
  expect fitting_caps(win, caps, [label_rule("Super", "Win")]) == [0]
  expect fitting_caps(win, caps, [label_rule("Win", "Super"), label_rule("Super", "Cmd")]) == [0, 1]
}

test "a side that's left out stands for anything" {
  expect fitting_caps(win, caps, [label_rule(none, "Cmd")]) == [0, 4]
  expect fitting_caps(win, caps, [label_rule("Win", none)]) == [0, 1, 4]
  expect fitting_caps(win, caps, [label_rule("Alt", none)]) == [0]
}

test "no tolerance lets a cap of another size fit" {
  expect fitting_caps(win, caps, [label_rule(none, none), row_rule(none, none)]) == [0, 1, 2, 3, 4]
}
