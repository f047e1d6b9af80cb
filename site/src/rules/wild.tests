import ./model { Model }

test "a wild herd can be loaded in its par, and no sooner" {
  puzzle = wild_herd(each(1..=60) * 1666)
  game = Game(puzzle.corral)
  expect not game.is_won() and puzzle.par >= 5
  expect shortest_route(game, puzzle.par)?.length == puzzle.par
  expect Model(puzzle.corral).fewest_moves(puzzle.corral, puzzle.par) == puzzle.par
}

test "the first and the last herd are there, and differ" {
  expect wild_herd(1) != wild_herd(herd_count)
}
