import ./llama { Load }
import ./samples { fork }

test "a route can be sacks alone" {
  game = Game(fork(wants: [1, 1, 1, 0]))
  expect shortest_route(game, 9) == Route { first: :add_sack(0), length: 3 }
  expect shortest_route(game, 2) is none
}

test "a route reties a rope to keep a sack off a llama" {
  game = Game(fork(has: [2, 0, 0, 0], wants: [2, 1, 0, 0]))
  first = Move.retie(Retying { rope: 1, from: :llama(0), to: :cart })
  expect shortest_route(game, 9) == Route { first, length: 2 }
}

// Tries every move there is, with none of the solver's short cuts.
fn after_any_move(game: Game) -> List<Game> {
  var loaded = game
  _ = loaded.add_sack(0)
  var games: List<Game> = [loaded]
  for rope, ends in game.corral.ropes {
    for from in [ends.one, ends.other] {
      for to in game.corral.posts() {
        var next = game
        if next.retie(Retying { rope, from, to }) is none { games.push(next) }
      }
    }
  }

  games
}

fn fewest_moves_slowly(game: Game, most_moves: Int) -> Int? {
  var games: List<Game> = [game]
  for moves in 1..=most_moves {
    games = games.flat_map(after_any_move)
    if games.any(next => next.is_won()) { return moves }
  }

  none
}

test "the solver agrees with trying every move, for every load that the fork could want" {
  wants: List<Load> = [each(0..=2), each(0..=2), each(0..=1), each(0..=2)]
  game = Game(fork(has: [1, 2, 0, 1], wants: wants))
  if game.is_won() { return }
  expect shortest_route(game, 5)?.length == fewest_moves_slowly(game, 5)
}
