import ./samples { between, to_cart }

test "with no ropes, every llama is stranded" {
  expect stranded([], 3) == [0, 1, 2]
  expect stranded([], 0).is_empty()
}

test "a path is followed whichever way its ropes are listed" {
  expect stranded([between(0, 1), between(2, 1), to_cart(2)], 3).is_empty()
  expect stranded([Rope { one: :cart, other: :llama(1) }, between(0, 1)], 2).is_empty()
}

test "llamas that are only roped to each other are stranded" {
  expect stranded([to_cart(0), between(1, 2), between(2, 3), between(3, 1)], 4) == [1, 2, 3]
}
