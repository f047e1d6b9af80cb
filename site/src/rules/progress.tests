import random
import ./comparing { expect_to_be_at }
import ./model { Model, number_of, with_retying_counted }
import ./samples { any_corral }
import ./ropes { Post }
import ./trail { trail }

fn sacks_for_dolly(count: Size) -> List<Move> { List.filled(count, Move.add_sack(0)) }

test "a game comes back as a plain model played it, and so does each step before it" (seed: u32) {
  var rng = random.new(seed)
  corral = any_corral(edit rng, 9)
  var played = Playthrough(corral), steps: List<Model> = [Model(corral)]
  for _ in 0..100 {
    if played.game.is_won() { break }
    (plain, target) = (copy steps[steps.size - 1], rng.below(corral.herd.size + 1))
    next = if rng.chance(0.3) {
      _ = played.add_sack(target)
      plain.with_sack(corral, target)
    } else {
      rope = rng.below(corral.ropes.size)
      ends = copy played.game.corral.ropes[rope]
      _ = played.retie(Retying { rope, from: ends.one, to: corral.posts()[target] })
      plain.with_retying(corral, number_of(corral, ends.other), number_of(corral, ends.one), target)
    }

    if next is some(step) { steps.push(step) }
  }

  if played.game.is_won() { steps.truncate(1) }
  var resumed = resume(corral, played.moves)
  for count in reverse 1..=steps.size {
    expect_to_be_at(resumed.played.game, steps[..count])
    expect resumed.undo() == (count > 1)
  }
}

test "a game with one move that isn't legal is dropped whole" {
  var moves = sacks_for_dolly(2)
  expect resume(trail[4].corral, moves).played.game.moves == 2

  illegal = each(
    Move.add_sack(1),
    Move.add_sack(99),
    Move.retie(Retying { rope: 99, from: :cart, to: :llama(0) }),
    Move.retie(Retying { rope: 1, from: :cart, to: :llama(99) }),
    Move.retie(Retying { rope: 1, from: :cart, to: :llama(2) }),
  )
  moves.insert(each(0..=2), illegal)
  resumed = resume(trail[4].corral, moves)
  expect resumed.played.game == Game(trail[4].corral) and not resumed.can_undo()
}

test "a game that's won, or goes on past a win, is dropped" {
  expect resume(trail[0].corral, sacks_for_dolly(each(3, 4))).played.game.moves == 0
}

test "Undo goes back through the last 1,000 moves of a long game" {
  var resumed = resume(trail[4].corral, sacks_for_dolly(1200))
  expect resumed.played.game.moves == 1200
  while resumed.undo() {}
  expect resumed.played.game.moves == 200
}

test "corrections are counted and undone as in a plain model" (seed: u32, is_trial: Bool) {
  var rng = random.new(seed), rope = 0
  corral = any_corral(edit rng, 9)
  var progress = Progress(corral, is_trial: is_trial)
  var steps: List<Model> = [Model(corral)]
  for _ in 0..300 {
    if progress.played.game.is_won() { break }
    (before, plain) = (copy progress, copy steps[steps.size - 1])
    target = rng.below(corral.herd.size + 1)
    match rng.below(30) {
      0 => if progress.undo() { _ = steps.pop() }
      1 => if not is_trial { progress = resume(corral, before.played.moves) }
      2 | 3 => if plain.with_sack(corral, target) is some(next) {
        expect progress.add_sack(target) is not none
        steps.push(next)
      }
      // Most retyings are refused, so it keeps to one rope for a while.
      4 | 5 | 6 => rope = rng.below(corral.ropes.size)
      else => {
        ends = before.played.game.corral.ropes[rope]
        (from, kept) = if rng.chance(0.5) { (ends.one, ends.other) } else { (ends.other, ends.one) }
        retying = Retying { rope, from, to: corral.posts()[target] }
        outcome = progress.retie(retying)
        var uncorrected = copy before.played
        if plain.with_retying(corral, number_of(corral, kept), number_of(corral, from), target)
            is some(next) {
          size_before = steps.size
          steps = with_retying_counted(steps, next)
          expect outcome
            == [Outcome.rope_put_back, :corrected, :charged][steps.size - size_before + 1]
        } else {
          expect outcome is :refused(reason) and uncorrected.retie(retying) == reason
          expect progress == before
        }

        if outcome is :rope_put_back {
          var undone = before
          expect undone.undo() and progress.played == undone.played
        }
      }
    }

    expect_to_be_at(progress.played.game, steps)
  }

  for count in reverse 1..=steps.size {
    expect_to_be_at(progress.played.game, steps[..count])
    expect progress.undo() == (count > 1)
  }
}

// In corral 5, rope 0 starts between Dolly and Yapa.
const pisco = Post.llama(1)
const yapa = Post.llama(2)

fn first_rope(from: Post, to: Post) -> Retying { Retying { rope: 0, from, to } }

test "a move that's further back than Undo goes can be corrected, and then undone" {
  moves = [Move.retie(first_rope(yapa, pisco))] + sacks_for_dolly(1000)
  var progress = resume(trail[4].corral, moves)
  while progress.undo() {}
  expect progress.played.game.moves == 1
  if each(false, true) {
    expect progress.retie(first_rope(pisco, yapa)) == :rope_put_back
  } else {
    expect progress.retie(first_rope(pisco, :cart)) == :corrected and progress.undo()
  }

  expect progress.played == Playthrough(trail[4].corral) and not progress.undo()
}
