import random
import ./model { Model, number_of }
import ./samples { any_corral }
import ./trail { trail }

fn sacks_for_dolly(count: Size) -> List<Move> { List.filled(count, Move.add_sack(0)) }

test "a game comes back as a plain model played it, and so does each step before it" (seed: u32) {
  var rng = random.new(seed)
  corral = any_corral(edit rng, 9)
  var played = Playthrough(corral), steps: List<Model> = [Model(corral)]
  for _ in 0..100 {
    if played.game.is_won() { break }
    (plain, target) = (copy steps[steps.size - 1], rng.below(corral.herd.size + 1))
    next = if rng.chance(0.3) {
      _ = played.add_sack(target)
      plain.with_sack(corral, target)
    } else {
      rope = rng.below(corral.ropes.size)
      ends = copy played.game.corral.ropes[rope]
      _ = played.retie(Retying { rope, from: ends.one, to: corral.posts()[target] })
      plain.with_retying(corral, number_of(corral, ends.other), number_of(corral, ends.one), target)
    }

    if next is some(step) { steps.push(step) }
  }

  if played.game.is_won() { steps.truncate(1) }
  var resumed = resume(corral, played.moves)
  for count, plain in reverse steps {
    game = copy resumed.played.game
    expect game.moves == count and Model(game.corral).ropes == plain.ropes
    expect game.sacks.loads + [game.sacks.returned] == plain.piles
    expect resumed.undo() == (count > 0)
  }
}

test "a game with one move that isn't legal is dropped whole" {
  var moves = sacks_for_dolly(2)
  expect resume(trail[4].corral, moves).played.game.moves == 2

  illegal = each(
    Move.add_sack(1),
    Move.add_sack(99),
    Move.retie(Retying { rope: 99, from: :cart, to: :llama(0) }),
    Move.retie(Retying { rope: 1, from: :cart, to: :llama(99) }),
    Move.retie(Retying { rope: 1, from: :cart, to: :llama(2) }),
  )
  moves.insert(each(0..=2), illegal)
  resumed = resume(trail[4].corral, moves)
  expect resumed.played.game == Game(trail[4].corral) and not resumed.history.can_undo()
}

test "a game that's won, or goes on past a win, is dropped" {
  expect resume(trail[0].corral, sacks_for_dolly(each(3, 4))).played.game.moves == 0
}

test "Undo goes back through the last 1,000 moves of a long game" {
  var resumed = resume(trail[4].corral, sacks_for_dolly(1200))
  expect resumed.played.game.moves == 1200
  while resumed.undo() {}
  expect resumed.played.game.moves == 200
}
