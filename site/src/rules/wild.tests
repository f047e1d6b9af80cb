import ./census { check_herds, written_out }
import ./model { Model }

test "a wild herd can be loaded in its par, and no sooner" {
  puzzle = wild_herd(each(1..=60) * 1666)
  game = Game(puzzle.corral)
  expect not game.is_won() and puzzle.par >= 5
  expect shortest_route(game, puzzle.par)?.length == puzzle.par
  expect Model(puzzle.corral).fewest_moves(puzzle.corral, puzzle.par) == puzzle.par
}

test "the first and the last herd are there, and differ" {
  expect wild_herd(1) != wild_herd(herd_count)
}

// People keep and share these addresses. If one of the next two tests fails, mend the code, and not
// what the test expects.
test "herd 4242 is the puzzle that it always was" {
  expect written_out(wild_herd(4242)) == [
    "Fuego's gang, par 5, cart at 4,1",
    "Fuego at 0,1: limit 2, has 0, wants 2",
    "Bolt at 1,0: limit 3, has 2, wants 2",
    "Sami at 1,2: limit 3, has 3, wants 3",
    "Puka at 2,1: limit 2, has 2, wants 2",
    "Rumi at 3,2: limit 3, has 1, wants 3",
    "Fuego-Bolt Bolt-Puka Sami-Rumi Puka-Rumi Puka-cart Rumi-cart",
  ]
}

test "every 200th herd is fair, and as it always was" {
  set_time_limit(120s)
  expect check_herds(List.filled_by(500, at => HerdNumber(1 + at * 200))) == 584_961_881
}
