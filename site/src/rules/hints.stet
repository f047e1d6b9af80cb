// Hints, which always lead to a win in par.
import ./game { Move }
import ./progress { Progress }
import ./solver { Route, shortest_route }

pub type Hint = play(Move) | take_back(Int) | start_over

// The next move if ordinary moves can still reach par, and otherwise how many to take back until
// they can. The history forgets its oldest moves, so after a very long game no number may be
// enough. It never counts back past a Start over, since par is in reach at no moves.
pub fn hint_for(take progress: Progress, par: Int) -> Hint {
  if route_to_par(progress, par) is some(route) { return :play(route.first) }

  var moves_back = 0
  while progress.undo() {
    moves_back += 1
    if route_to_par(progress, par) is not none { return :take_back(moves_back) }
  }

  :start_over
}

fn route_to_par(progress: Progress, par: Int) -> Route? {
  shortest_route(progress.played.game, par - progress.played.game.moves)
}
