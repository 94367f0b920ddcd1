test "keys make way for one that has a single candidate" {
  expect can_match([[0, 1], [1, 2], [2, 3], [0]], 4)
}

test "one cap doesn't cover two keys" {
  expect not can_match([[0], [0]], 2)
  expect not can_match([[0, 1], [0, 1], [2, 3], [1, 0]], 4)
}

test "a key with no candidate can't be matched, and no keys can" {
  expect not can_match([[0], []], 1)
  expect can_match([], 0)
}

test "a chain as long as the largest board is followed to its end" {
  var candidates = List.filled_by(299, key => List<Size>() + [key, key + 1])
  candidates.push([0])
  expect can_match(candidates, 300)
}
