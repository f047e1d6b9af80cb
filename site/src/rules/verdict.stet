// What the herder makes of a corral that a player has made.
import ./corral { Corral }
import ./game { Game, Move }
import ./playthrough { is_a_win, replayed }
import ./solver { search }

pub const highest_par = 12

// How many moves he tries in a herd of more than six. A link only opens if its corral gets a par,
// so lowering this, or making the solver try more, would break links that people have sent.
const most_tries = 500_000

// A corral, and a way to win it in par.
pub type Solution { pub readonly corral: Corral, moves: List<Move> }
  claim 1 <= @moves.size <= 12
  claim replayed(Game(@corral), @moves) is some(game) and game.is_won()

pub fn Solution.par(self) -> Int {
  // Three stars are never out of reach.
  claim any moves: List<Move> {
    moves.size == result and replayed(Game(@corral), moves) is some(game) and game.is_won()
  }

  @moves.size
}

pub type Verdict = solved(Solution) | already_loaded | no_way | too_tangled

pub fn judge(corral: Corral) -> Verdict {
  claim if result is :solved(solution) { solution.corral == corral }
  claim (result is :already_loaded)
    == every llama in corral.herd { llama.starts_with == llama.wants }
  claim if corral.herd.size <= 6 { result is not :too_tangled }

  game = Game(corral)
  if game.is_won() { return :already_loaded }
  match search(game, highest_par, if corral.herd.size <= 6 { none } else { most_tries }) {
    :shortest(moves) => {
      // The solver isn't proved, so its answer is played through by the rules that are.
      if moves.size > highest_par or not is_a_win(corral, moves) { panic("the solver is wrong") }
      :solved(Solution { corral, moves })
    }
    :no_route => :no_way
    :gave_up => :too_tangled
  }
}
