// Finds the fewest moves that load a herd, by a breadth-first search that plays by the real rules.
import ./corral { Corral }
import ./game { Game, Move }
import ./layouts { Layouts }
import ./llama { highest_limit }
import ./sacks { Sacks }

// How a shortest way to win begins, and how many moves it has in all.
pub data Route { first: Move, length: Int }

data Position { layout: Size, sacks: Sacks, first: Move? }

// Returns none if the game can't be won in from 1 to `most_moves` more moves.
pub fn shortest_route(game: Game, most_moves: Int) -> Route? {
  var layouts = Layouts(game.corral)
  var seen = Set<Int>()
  var frontier: List<Position> = [Position { layout: 0, sacks: game.sacks, first: none }]
  for length in 1..=most_moves {
    for position in replace(edit frontier, []) {
      for next in successors(edit layouts, position, is_last_move: length == most_moves) {
        if not seen.add(fingerprint(next)) { continue }
        needed = fewest_sacks_needed(game.corral, next.sacks)
        if needed == 0 { return Route { first: try next.first, length } }
        if length + needed <= most_moves { frontier.push(next) }
      }
    }
  }

  none
}

fn successors(
  edit layouts: Layouts,
  position: Position,
  is_last_move: Bool = false,
) -> List<Position> {
  require position.sacks.loads.size == layouts.corral(position.layout).herd.size

  var found = List<Position>(), can_set_off = false
  corral = layouts.corral(position.layout)
  for at, llama in corral.herd {
    if not llama.is_at_gate() { continue }
    var sacks = position.sacks
    if not sacks.hand_to(corral, at).is_empty() { can_set_off = true }
    found.push(Position {
      layout: position.layout,
      sacks,
      first: position.first else :add_sack(at),
    })
  }

  // Ropes only matter in a cascade, so a retying can always be put off until just before one.
  if is_last_move or not can_set_off { return found }
  for (retying, layout) in layouts.retyings(position.layout) {
    found.push(Position {
      layout,
      sacks: position.sacks,
      first: position.first else :retie(retying),
    })
  }

  found
}

// This never guesses too high, and is 0 only when every load is right.
fn fewest_sacks_needed(corral: Corral, sacks: Sacks) -> Int {
  var missing = 0, is_any_wrong = false
  for at, llama in corral.herd {
    missing += llama.wants - sacks.loads[at]
    if llama.wants != sacks.loads[at] { is_any_wrong = true }
  }

  if is_any_wrong { max(missing, 1) } else { 0 }
}

// The layout and the loads, as the digits of one number.
fn fingerprint(position: Position) -> Int {
  var number: Int = position.layout
  for load in position.sacks.loads { number = number * (highest_limit + 1) + load }
  number
}
