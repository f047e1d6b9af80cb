import ./samples { fork }

test "a llama takes sacks up to its limit without a fuss" {
  corral = fork(has: [1, 2, 1, 2])
  var sacks = Sacks(corral)
  expect sacks.hand_to(corral, 0).is_empty()
  expect (sacks.loads, sacks.returned, sacks.handed_out) == ([2, 2, 1, 2], 0, 7)
}

test "one sack too many sends one along each rope, and the rest stay" {
  corral = fork(has: [2, 0, 0, 0])
  var sacks = Sacks(corral)
  waves = sacks.hand_to(corral, 0)
  expect waves.map(wave => wave.before.loads) == [[3, 0, 0, 0]]
  expect sacks.loads == [1, 1, 1, 0]
}

test "a cascade runs to the cart, and back over llamas that have already shrugged" {
  corral = fork(has: [2, 2, 1, 2])
  var sacks = Sacks(corral)
  waves = sacks.hand_to(corral, 0)
  expect waves.map(wave => wave.shruggers) == [[0], [1, 2], [0, 3], [1, 2], [0], [2]]
  expect (sacks.loads, sacks.returned, sacks.handed_out) == ([2, 2, 1, 2], 1, 8)
}
