// Holds a real game against the plain model. It's not in model.tests, which calls none of the
// rules.
import ./game { Game }
import ./model { Model }

pub fn expect_to_match(game: Game, plain: Model) {
  expect game.sacks.loads + [game.sacks.returned] == plain.piles
  expect Model(game.corral).ropes == plain.ropes
  expect game.is_won() == (plain.is_won(game.corral) and not game.is_trial)
}

// The model's steps run from the game's start to where it should stand.
pub fn expect_to_be_at(game: Game, steps: [Model]) {
  expect game.moves == steps.size - 1
  expect_to_match(game, steps[steps.size - 1])
}
