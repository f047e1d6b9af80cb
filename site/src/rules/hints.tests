import random { Rng }
import ./game { Game }
import ./layouts { Layouts }
import ./model { Model }
import ./playthrough { Playthrough }
import ./progress { resume }
import ./trail { trail }
import ./wild { HerdNumber, wild_herd }

fn any_move(game: Game, edit rng: Rng) -> Move {
  var layouts = Layouts(game.corral)
  if rng.chance(0.3) and rng.choice(layouts.retyings(0)) is some((retying, _)) {
    return :retie(retying)
  }

  :add_sack(rng.below(game.corral.herd.count(llama => llama.is_at_gate())))
}

fn model_finds_par(game: Game, par: Int) -> Bool {
  plain = Model { ..Model(game.corral), piles: game.sacks.loads + [game.sacks.returned] }
  plain.fewest_moves(game.corral, par - game.moves) is not none
}

test "a hint keeps par in reach, or takes back just enough" (number: HerdNumber, seed: u32) {
  puzzle = wild_herd(number)
  var rng = random.new(seed), played = Playthrough(puzzle.corral)
  for _ in 0..rng.below(8) {
    expect played.play(any_move(played.game, edit rng))
    if played.game.is_won() { return }
  }

  var progress = resume(puzzle.corral, played.moves)
  match hint_for(progress, puzzle.par) {
    :play(move) => expect played.play(move) and model_finds_par(played.game, puzzle.par)
    :take_back(moves) => {
      for _ in 0..moves {
        expect not model_finds_par(progress.played.game, puzzle.par)
        expect progress.undo()
      }

      expect model_finds_par(progress.played.game, puzzle.par)
    }
    :start_over => panic("every move can still be undone")
  }
}

// Undo has 1,000 steps. Here, par is lost at the second sack.
test "when par is further back than Undo goes, a hint says to start over" {
  puzzle = trail[4]
  var progress = Progress(puzzle.corral)
  for _ in 0..1001 { expect progress.add_sack(0) is not none }
  expect hint_for(progress, puzzle.par) == :take_back(1000)

  expect progress.add_sack(0) is not none
  expect hint_for(progress, puzzle.par) == :start_over
}
