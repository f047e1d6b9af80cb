import random { Rng }
import ./game { Game }
import ./layouts { Layouts }
import ./model { Model }
import ./trail { trail }
import ./wild { HerdNumber, wild_herd }

fn play(edit played: Playthrough, move: Move) {
  match move {
    :add_sack(llama) => expect played.add_sack(llama) is not none
    :retie(retying) => expect played.retie(retying) is none
  }
}

fn any_move(game: Game, edit rng: Rng) -> Move {
  var layouts = Layouts(game.corral)
  if rng.chance(0.3) and rng.choice(layouts.retyings(0)) is some((retying, _)) {
    return :retie(retying)
  }

  :add_sack(rng.below(game.corral.herd.count(llama => llama.is_at_gate())))
}

fn model_finds_par(game: Game, par: Int) -> Bool {
  plain = Model { ..Model(game.corral), piles: game.sacks.loads + [game.sacks.returned] }
  plain.fewest_moves(game.corral, par - game.moves) is not none
}

test "a hint keeps par in reach, or takes back just enough" (number: HerdNumber, seed: u32) {
  puzzle = wild_herd(number)
  var rng = random.new(seed), played = Playthrough(puzzle.corral)
  var history = undo.History<Playthrough>.new()
  for _ in 0..rng.below(8) {
    history.record(played)
    play(edit played, any_move(played.game, edit rng))
    if played.game.is_won() { return }
  }

  match hint_for(played, history, puzzle.par) {
    :play(move) => play(edit played, move)
    :take_back(moves) => for _ in 0..moves {
      expect not model_finds_par(played.game, puzzle.par)
      expect history.undo(edit played)
    }
    :start_over => panic("every move can still be undone")
  }

  expect model_finds_par(played.game, puzzle.par)
}

// The page's history has 1,000 steps. Here, par is lost at the second sack.
test "when par is further back than Undo goes, a hint says to start over" {
  puzzle = trail[4]
  var played = Playthrough(puzzle.corral)
  var history = undo.History<Playthrough>.new(max_steps: 3)
  for _ in 0..4 {
    history.change(edit played, it => play(edit it, :add_sack(0)))
  }

  expect hint_for(played, history, puzzle.par) == :take_back(3)

  history.change(edit played, it => play(edit it, :add_sack(0)))
  expect hint_for(played, history, puzzle.par) == :start_over
}
