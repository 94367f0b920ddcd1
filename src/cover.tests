import ./samples { kit_of, problem_of }

test "only the kits that are bought count" {
  stock = Stock(problem_of("A B", [kit_of("A"), kit_of("B C")]))
  expect stock.is_covered_by([true, true])
  expect not stock.is_covered_by([true, false]) and not stock.is_covered_by([false, true])
}

test "a line covers as many keys as its quantity" {
  var shifts = kit_of("Shift")
  shifts.caps = [Cap { ..shifts.caps[0], quantity: 2 }]
  expect Stock(problem_of("Shift Shift", [shifts])).is_covered_by([true])
  expect not Stock(problem_of("Shift Shift Shift", [shifts])).is_covered_by([true])
}

test "a key gives up its exact cap to one that has no other" {
  allowed = [("Alt", "Option"), ("AltGr", "Alt")]
  expect Stock(problem_of("Alt AltGr", [kit_of("Alt Option")], allowed)).is_covered_by([true])
}
