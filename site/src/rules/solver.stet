// Finds the fewest moves that load a herd, by a breadth-first search that plays by the real rules.
import ./corral { Corral, Retying, retied }
import ./game { Game, Move }
import ./layouts { Layouts }
import ./llama { highest_limit }
import ./sacks { Sacks }

// How a shortest way to win begins, and how many moves it has in all.
pub data Route { first: Move, length: Int }

// A position is reached by its step, which is a move from the position of an earlier one.
data Position { layout: Size, sacks: Sacks, step: Size? }
data Step { earlier: Size?, from_layout: Size, move: Move }

// `seen` has the layouts that have been met with each way of loading the herd.
data Explored {
  layouts: Layouts,
  seen: Map<Int, Set<Size>> = Map(),
  steps: List<Step> = [],
  tries: Int = 0,
}

pub type Finding = shortest(List<Move>) | no_route | gave_up

// Returns none if the game can't be won in from 1 to `most_moves` more moves.
pub fn shortest_route(game: Game, most_moves: Int) -> Route? {
  :shortest(moves) = search(game, most_moves, none) else return none
  Route { first: moves[0], length: moves.size }
}

// Gives up once it has tried more than `most_tries` moves. It counts them, and never looks at a
// clock, so that it gives up at the same point on every machine.
pub fn search(game: Game, most_moves: Int, most_tries: Int?) -> Finding {
  claim if most_tries is none { result is not :gave_up }

  var explored = Explored { layouts: Layouts(game.corral) }
  var frontier: List<Position> = [Position { layout: 0, sacks: game.sacks, step: none }]
  for length in 1..=most_moves {
    for position in replace(edit frontier, []) {
      if most_tries is some(most) and explored.tries > most { return :gave_up }
      for next in take explored.new_successors(position, is_last_move: length == most_moves) {
        needed = fewest_sacks_needed(game.corral, next.sacks)
        if needed == 0 { return :shortest(explored.moves_to(next)) }
        if length + needed <= most_moves { frontier.push(next) }
      }
    }
  }

  :no_route
}

// Most moves lead to a position that's been seen, so each is looked up before it's built.
fn Explored.new_successors(
  edit self,
  position: Position,
  is_last_move: Bool = false,
) -> List<Position> {
  require position.sacks.loads.size == @layouts.corral(position.layout).herd.size

  var found = List<Position>(), can_set_off = false
  corral = @layouts.corral(position.layout)
  for at, llama in corral.herd {
    if not llama.is_at_gate() { continue }
    var sacks = position.sacks
    if not sacks.hand_to(corral, at).is_empty() { can_set_off = true }
    @tries += 1
    if not @seen.get_or_insert(fingerprint(sacks), Set()).add(position.layout) { continue }
    found.push(Position { layout: position.layout, sacks, step: @steps.size })
    @steps.push(position.step_by(:add_sack(at)))
  }

  // Ropes only matter in a cascade, so a retying can always be put off until just before one.
  if is_last_move or not can_set_off { return found }
  edit seen_layouts = @seen.get_or_insert(fingerprint(position.sacks), Set())
  for (retying, layout) in @layouts.retyings(position.layout) {
    @tries += 1
    if not seen_layouts.add(layout) { continue }
    found.push(Position { layout, sacks: position.sacks, step: @steps.size })
    @steps.push(position.step_by(:retie(retying)))
  }

  found
}

fn Position.step_by(self, move: Move) -> Step {
  Step { earlier: @step, from_layout: @layout, move }
}

fn Explored.moves_to(self, end: Position) -> List<Move> {
  var path = List<Step>(), step = end.step
  while step is some(at) {
    path.push(@steps[at])
    step = @steps[at].earlier
  }

  // A layout has its ropes in the order that it was first met with, which needn't be this path's.
  var ropes = @layouts.corral(0).ropes, moves = List<Move>()
  for taken in path.reversed() {
    if taken.move is :retie(met) {
      moved = @layouts.corral(taken.from_layout).ropes[met.rope]
      rope = ropes.find_where(it => it.joins(moved.one, moved.other)) else panic("it's been tied")
      retying = Retying { ..met, rope }
      ropes = retied(ropes, retying) else panic("the knot is there")
      moves.push(:retie(retying))
    } else {
      moves.push(taken.move)
    }
  }

  moves
}

// This never guesses too high, and is 0 only when every load is right.
fn fewest_sacks_needed(corral: Corral, sacks: Sacks) -> Int {
  var missing = 0, is_any_wrong = false
  for at, llama in corral.herd {
    missing += llama.wants - sacks.loads[at]
    if llama.wants != sacks.loads[at] { is_any_wrong = true }
  }

  if is_any_wrong { max(missing, 1) } else { 0 }
}

// The loads, as the digits of one number.
fn fingerprint(sacks: Sacks) -> Int {
  var number = 0
  for load in sacks.loads { number = number * (highest_limit + 1) + load }
  number
}
