// A game, with the moves that led to it. This is what's saved, and what Undo goes back through.
import ./corral { Corral, Refusal, Retying }
import ./game { Game, Move }
import ./sacks { Wave }

pub type Playthrough {
  pub readonly start: Corral,
  pub readonly moves: List<Move>,
  pub readonly game: Game,
}
  // However a game comes back, legal moves reach it, in exactly the count that it shows.
  claim replayed(@start, @moves) == @game
  claim @game.moves == @moves.size

// The game that these moves lead to, or none if one of them isn't legal.
pub spec fn replayed(start: Corral, moves: [Move]) -> Game? {
  last = moves.last() else return Game(start)
  after_move(try replayed(start, moves[..moves.size - 1]), last)
}

// A move is legal if the game accepts it, and isn't over.
fn after_move(take game: Game, move: Move) -> Game? {
  if game.is_won() { return none }
  match move {
    :add_sack(llama) => if game.add_sack(llama) is none { return none }
    :retie(retying) => if game.retie(retying) is not none { return none }
  }

  game
}

pub fn Playthrough.new(start: Corral) -> Playthrough {
  claim result.start == start and result.moves.is_empty()

  Playthrough { start, moves: [], game: Game(start) }
}

// Returns the cascade, or none if the herder can't reach that llama.
pub fn Playthrough.add_sack(edit self, llama: Size) -> List<Wave>? {
  require not @game.is_won()
  claim (result is not none) == (after_move(old @game, :add_sack(llama)) is not none)
  claim if result is none { self == old self } else { @moves == old @moves + [Move.add_sack(llama)] }
  claim @start == old @start

  waves = try @game.add_sack(llama)
  @moves.push(:add_sack(llama))
  waves
}

// Returns the reason if the retying is refused.
pub fn Playthrough.retie(edit self, retying: Retying) -> Refusal? {
  require not @game.is_won()
  claim (result is none) == (after_move(old @game, :retie(retying)) is not none)
  claim if result is none { @moves == old @moves + [Move.retie(retying)] } else { self == old self }
  claim @start == old @start

  refusal = @game.retie(retying)
  if refusal is none { @moves.push(:retie(retying)) }
  refusal
}
