import ./samples { kit_of, problem_of }

fn bought(labels: Str, kits: [Kit]) -> List<Bool>? {
  cheapest_order(Stock(problem_of(labels, kits)))?.buys
}

test "two small kits beat a large one only if they cost less" {
  (left, right) = (kit_of("A", 30), kit_of("B", 20.01))
  expect bought("A B", [kit_of("A B", 50), left, right]) == [true, false, false]
  expect bought("A B", [kit_of("A B", 50.02), left, right]) == [false, true, true]
  expect cheapest_order(Stock(problem_of("A B", [left, right])))?.total == 50.01
}

test "the kit that's cheapest by the key needn't be in the cheapest order" {
  kits = [kit_of("A B C", 9), kit_of("A B", 8), kit_of("C D", 8), kit_of("D", 7.50)]
  expect bought("A B C D", kits) == [false, true, true, false]
}

test "a tie goes to fewer kits, and then to the earlier ones" {
  expect bought("A B", [kit_of("A", 5), kit_of("B", 5), kit_of("A B", 10)]) == [false, false, true]
  expect bought("A", [kit_of("B", 0), kit_of("A"), kit_of("A")]) == [false, true, false]

  // The earliest kit that only one of them has decides, however late its others come.
  kits = [kit_of("A B"), kit_of("A C"), kit_of("B D"), kit_of("C D")]
  expect bought("A B C D", kits) == [true, false, false, true]
}

test "there's no order if a key is in none of the kits" {
  expect bought("A B", [kit_of("A"), kit_of("A C")]) is none
  expect bought("A", []) is none
}
