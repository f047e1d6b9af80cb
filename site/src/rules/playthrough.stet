// A game, with the moves that led to it. The moves are what's saved.
import ./corral { Corral, Refusal, Retying }
import ./game { Game, Move }
import ./sacks { Wave, is_cascade, start_of }

pub type Playthrough {
  pub readonly start: Corral,
  pub readonly moves: List<Move>,
  pub readonly game: Game,
}
  // However a game comes back, legal moves reach it, in exactly the count that it shows.
  claim replayed(Game(@start, is_trial: @game.is_trial), @moves) == @game
  claim @game.moves == @moves.size

// The game that these moves lead to, or none if one of them isn't legal.
pub spec fn replayed(first: Game, moves: [Move]) -> Game? {
  last = moves.last() else return first
  after_move(try replayed(first, moves[..moves.size - 1]), last)
}

// A move is legal if the game accepts it, and isn't over.
fn after_move(take game: Game, move: Move) -> Game? {
  if game.is_won() { return none }
  match move {
    :add_sack(llama) => if game.add_sack(llama) is none { return none }
    :retie(retying) => if game.retie(retying) is not none { return none }
  }

  game
}

pub fn Playthrough.new(start: Corral, is_trial: Bool = false) -> Playthrough {
  claim result.start == start and result.moves.is_empty() and result.game.is_trial == is_trial

  Playthrough { start, moves: [], game: Game(start, is_trial: is_trial) }
}

// Returns the cascade, or none if the herder can't reach that llama.
pub fn Playthrough.add_sack(edit self, llama: Size) -> List<Wave>? {
  require not @game.is_won()
  claim (result is not none) == (after_move(old @game, :add_sack(llama)) is not none)
  claim if result is none {
    self == old self
  } else {
    @moves == old @moves + [Move.add_sack(llama)]
  }

  claim if result is some(cascade) {
    start_of(cascade, @game.sacks).has_one_more_than(old @game.sacks, llama)
      and is_cascade(@game.corral, cascade, @game.sacks)
  }

  claim @start == old @start and @game.is_trial == old @game.is_trial

  waves = try @game.add_sack(llama)
  @moves.push(:add_sack(llama))
  waves
}

// Returns the reason if the retying is refused.
pub fn Playthrough.retie(edit self, retying: Retying) -> Refusal? {
  require not @game.is_won()
  claim (result is none) == (after_move(old @game, :retie(retying)) is not none)
  claim if result is none { @moves == old @moves + [Move.retie(retying)] } else { self == old self }
  claim if result is some(reason) { @game.corral.has_reason(retying, reason) }
  claim @start == old @start and @game.is_trial == old @game.is_trial

  refusal = @game.retie(retying)
  if refusal is none { @moves.push(:retie(retying)) }
  refusal
}

// Returns false if the move isn't legal.
pub fn Playthrough.play(edit self, move: Move) -> Bool {
  claim result == (after_move(old @game, move) is not none)
  claim @start == old @start and if result { @moves == old @moves + [move] }
  claim @game.is_trial == old @game.is_trial

  not @game.is_won() and match move {
    :add_sack(llama) => @add_sack(llama) is not none
    :retie(retying) => @retie(retying) is none
  }
}

// The game as it was before its last move, which is found by playing the others again.
pub fn Playthrough.without_last_move(self) -> Playthrough {
  require not @moves.is_empty()
  claim result.start == @start and result.game.is_trial == @game.is_trial
  claim result.moves == @moves[..@moves.size - 1]

  var earlier = Playthrough(@start, is_trial: @game.is_trial)
  for at, move in @moves[..@moves.size - 1] {
    invariant earlier.moves == @moves[..at]

    proof a_legal_game_begins_legally(Game(@start, is_trial: @game.is_trial), @moves, at + 1)
    _ = earlier.play(move)
  }

  earlier
}

// Whether these are legal moves that load the herd.
pub fn is_a_win(start: Corral, moves: [Move]) -> Bool {
  claim result == (replayed(Game(start), moves) is some(game) and game.is_won())

  var played = Playthrough(start)
  for at, move in moves {
    invariant played.start == start and played.moves == moves[..at] and not played.game.is_trial

    proof a_legal_game_begins_legally(Game(start), moves, at + 1)
    if not played.play(move) { return false }
  }

  played.game.is_won()
}

pub proof fn a_legal_game_begins_legally(first: Game, moves: [Move], count: Size) {
  require count <= moves.size
  claim if replayed(first, moves) is not none { replayed(first, moves[..count]) is not none }

  if count < moves.size {
    a_legal_game_begins_legally(first, moves[..moves.size - 1], count)
  }
}
