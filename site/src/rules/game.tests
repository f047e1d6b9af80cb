import random
import ./comparing { expect_to_match }
import ./model { Model, number_of }
import ./samples { any_corral, fork }

test "the herder only reaches the llamas at the gate" {
  var game = Game(fork())
  expect game.add_sack(each(1, 2, 3, 4)) is none
  expect game.moves == 0 and game.sacks.handed_out == 0
}

test "the game is won when every load is exactly the one requested" {
  var game = Game(fork(wants: [1, 1, 1, 0]))
  for is_won in [false, false, true, false] {
    _ = game.add_sack(0)
    expect game.is_won() == is_won
  }
}

test "a retying costs a move, unless it's refused" {
  var game = Game(fork())
  expect game.retie(Retying { rope: 0, from: :llama(0), to: :cart }) is not none
  expect game.retie(Retying { rope: 1, from: :llama(0), to: :cart }) is none
  expect game.moves == 1
}

expect [5, 6, 8, 9].map(moves => stars(moves, 5)) == [3, 2, 2, 1]

// The numbers wrap round, so that a step fits any corral.
type Step = sacks(llama: u8, count: Few) | retie(rope: u8, moves_one: Bool, to: u8)
type Few = Int where 1 <= it <= 4

fn play_beside_model(corral: Corral, steps: [Step]) {
  var game = Game(corral), plain = Model(corral)
  at_gate = List.filled_by(corral.herd.size, at => at).filter(at => corral.herd[at].is_at_gate())
  for step in steps {
    match step {
      :sacks(choice, count) => for _ in 0..count {
        llama = at_gate[choice % at_gate.size]
        expect game.add_sack(llama) is not none
        plain = plain.with_sack(corral, llama) else panic("the model can't reach that llama")
      }
      :retie(choice, moves_one, target) => {
        (rope, to) = (choice % corral.ropes.size, target % (corral.herd.size + 1))
        ends = game.corral.ropes[rope]
        (from, kept) = if moves_one { (ends.one, ends.other) } else { (ends.other, ends.one) }
        next = plain.with_retying(corral, number_of(corral, kept), number_of(corral, from), to)
        refusal = game.retie(Retying { rope, from, to: corral.posts()[to] })
        expect (refusal is none) == (next is not none)
        plain = next else plain
      }
    }

    expect game.corral.herd == corral.herd
    expect_to_match(game, plain)
  }
}

test "any run of moves leaves the sacks where a plain model does" (steps: List<Step>) {
  play_beside_model(fork(has: [2, 1, 1, 2]), steps)
}

test "a long game in any corral goes as it does in a plain model" (seed: u32) {
  var rng = random.new(seed), steps = List<Step>()
  corral = any_corral(edit rng, 9)
  for _ in 0..20 {
    steps.push(:sacks(u8(rng.below(256)), rng.between(1, 4)))

    // Most retyings that are picked at random are refused.
    for _ in 0..10 {
      steps.push(:retie(u8(rng.below(256)), rng.chance(0.5), u8(rng.below(256))))
    }
  }

  play_beside_model(corral, steps)
}
