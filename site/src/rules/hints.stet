// Hints, which always lead to a win in par.
import extra/undo
import ./game { Move }
import ./playthrough { Playthrough }
import ./solver { shortest_route }

pub type Hint = play(Move) | take_back(Int) | start_over

// The next move if ordinary moves can still reach par, and otherwise how many to take back until
// they can. The history forgets its oldest moves, so after a very long game no number may be
// enough. It never counts back past a Start over, since par is in reach at no moves.
pub fn hint_for(
  take played: Playthrough,
  take history: undo.History<Playthrough>,
  par: Int,
) -> Hint {
  if shortest_route(played.game, par - played.game.moves) is some(route) {
    return :play(route.first)
  }

  var moves_back = 0
  while history.undo(edit played) {
    moves_back += 1
    if shortest_route(played.game, par - played.game.moves) is not none {
      return :take_back(moves_back)
    }
  }

  :start_over
}
