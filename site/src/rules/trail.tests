import ./game { Game }
import ./model { Model }
import ./solver { shortest_route }

test "each corral can be loaded in par, and no sooner" {
  puzzle = trail[each(0..trail.size)]
  game = Game(puzzle.corral)
  expect not game.is_won()
  expect shortest_route(game, puzzle.par)?.length == puzzle.par
}

test "trying every move finds the same par" {
  puzzle = trail[each(0..trail.size)]
  expect Model(puzzle.corral).fewest_moves(puzzle.corral, puzzle.par) == puzzle.par
}

test "nobody shares a spot" {
  corral = trail[each(0..trail.size)].corral
  expect Set.of(corral.posts().map(post => corral.spot(post))).size == corral.herd.size + 1
}

// Scores are saved by title, so a corral would lose its stars if it were renamed, and would get
// another's if it shared a title.
test "each title that players have scores for names just one corral" {
  published = [
    "The last straw", "One for each rope", "Pass it on", "Two at the gate", "A new knot",
    "Nobody left behind", "Give and take", "Musical ropes", "Round the cart", "The switchback",
    "The long way home", "Middle management", "The narrow pass", "Old grudges", "There and back",
    "The great caravan",
  ]

  titles = Set.of(trail.map(puzzle => puzzle.title))
  expect titles.size == trail.size and published.all(title => titles.has(title))
}
