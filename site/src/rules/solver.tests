import random
import ./corral { Retying }
import ./llama { Load }
import ./model { Model }
import ./samples { any_corral, fork, wanting }

test "a route can be sacks alone" {
  game = Game(fork(wants: [1, 1, 1, 0]))
  expect shortest_route(game, 9) == Route { first: :add_sack(0), length: 3 }
  expect shortest_route(game, 2) is none
}

test "a route reties a rope to keep a sack off a llama" {
  game = Game(fork(has: [2, 0, 0, 0], wants: [2, 1, 0, 0]))
  first = Move.retie(Retying { rope: 1, from: :llama(0), to: :cart })
  expect shortest_route(game, 9) == Route { first, length: 2 }
}

// Tries every move there is, with none of the solver's short cuts.
fn after_any_move(game: Game) -> List<Game> {
  var loaded = game
  _ = loaded.add_sack(0)
  var games: List<Game> = [loaded]
  for rope, ends in game.corral.ropes {
    for from in [ends.one, ends.other] {
      for to in game.corral.posts() {
        var next = game
        if next.retie(Retying { rope, from, to }) is none { games.push(next) }
      }
    }
  }

  games
}

fn fewest_moves_slowly(game: Game, most_moves: Int) -> Int? {
  var games: List<Game> = [game]
  for moves in 1..=most_moves {
    games = games.flat_map(after_any_move)
    if games.any(next => next.is_won()) { return moves }
  }

  none
}

test "the solver agrees with trying every move, for every load that the fork could want" {
  wants: List<Load> = [each(0..=2), each(0..=2), each(0..=1), each(0..=2)]
  game = Game(fork(has: [1, 2, 0, 1], wants: wants))
  if game.is_won() { return }
  expect shortest_route(game, 5)?.length == fewest_moves_slowly(game, 5)
}

// Takes the solver's first move until none is left to take.
fn expect_to_win_in(take game: Game, moves: Int) {
  for left in reverse 1..=moves {
    route = shortest_route(game, left) else panic("the solver has lost its way")
    expect route.length == left
    match route.first {
      :add_sack(llama) => expect game.add_sack(llama) is not none
      :retie(retying) => expect game.retie(retying) is none
    }
  }

  expect game.is_won()
}

test "in any corral, the solver finds a route as short as the model's, and none shorter" (
  seed: u32,
) {
  var rng = random.new(seed)
  corral = any_corral(edit rng, 6)
  in_reach = Model(corral).loads_in_reach(corral, 6)

  // Loads that are picked at random are mostly out of reach.
  at_random = corral.herd.map(llama => rng.between(0, llama.limit))
  for loads in rng.sample(in_reach.keys(), 6) + [at_random] {
    game = Game(wanting(corral, loads))
    if game.is_won() { continue }
    expect shortest_route(game, 6)?.length == in_reach.get(loads)

    fewest = in_reach.get(loads) else continue
    expect shortest_route(game, fewest - 1) is none
    expect_to_win_in(game, fewest)
  }
}
