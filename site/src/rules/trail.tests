import ./game { Game }
import ./solver { shortest_route }

test "each corral can be loaded in par, and no sooner" {
  puzzle = trail[each(0..trail.size)]
  game = Game(puzzle.corral)
  expect not game.is_won()
  expect shortest_route(game, puzzle.par)?.length == puzzle.par
}

test "nobody shares a spot" {
  corral = trail[each(0..trail.size)].corral
  expect Set.of(corral.posts().map(post => corral.spot(post))).size == corral.herd.size + 1
}
