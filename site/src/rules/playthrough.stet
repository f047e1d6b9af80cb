// A game, with the moves that led to it. The moves are what's saved.
import extra/undo
import ./corral { Corral, Refusal, Retying, a_retying_to_a_corral_is_allowed }
import ./game { Game, Move }
import ./sacks { Wave, is_cascade, start_of }

pub type Playthrough {
  pub readonly start: Corral,
  pub readonly moves: List<Move>,
  pub readonly game: Game,
}
  // However a game comes back, legal moves reach it, in exactly the count that it shows.
  claim replayed(Game(@start, is_trial: @game.is_trial), @moves) == @game
  claim @game.moves == @moves.size

// The game that these moves lead to, or none if one of them isn't legal.
pub spec fn replayed(first: Game, moves: [Move]) -> Game? {
  last = moves.last() else return first
  after_move(try replayed(first, moves[..moves.size - 1]), last)
}

// A move is legal if the game accepts it, and isn't over.
fn after_move(take game: Game, move: Move) -> Game? {
  if game.is_won() { return none }
  match move {
    :add_sack(llama) => if game.add_sack(llama) is none { return none }
    :retie(retying) => if game.retie(retying) is not none { return none }
  }

  game
}

pub fn Playthrough.new(start: Corral, is_trial: Bool = false) -> Playthrough {
  claim result.start == start and result.moves.is_empty() and result.game.is_trial == is_trial

  Playthrough { start, moves: [], game: Game(start, is_trial: is_trial) }
}

// Returns the cascade, or none if the herder can't reach that llama.
pub fn Playthrough.add_sack(edit self, llama: Size) -> List<Wave>? {
  require not @game.is_won()
  claim (result is not none) == (after_move(old @game, :add_sack(llama)) is not none)
  claim if result is none {
    self == old self
  } else {
    @moves == old @moves + [Move.add_sack(llama)]
  }

  claim if result is some(cascade) {
    start_of(cascade, @game.sacks).has_one_more_than(old @game.sacks, llama)
      and is_cascade(@game.corral, cascade, @game.sacks)
  }

  claim @start == old @start and @game.is_trial == old @game.is_trial

  waves = try @game.add_sack(llama)
  @moves.push(:add_sack(llama))
  waves
}

// Returns the reason if the retying is refused.
pub fn Playthrough.retie(edit self, retying: Retying) -> Refusal? {
  require not @game.is_won()
  claim (result is none) == (after_move(old @game, :retie(retying)) is not none)
  claim if result is none { @moves == old @moves + [Move.retie(retying)] } else { self == old self }
  claim if result is some(reason) { @game.corral.has_reason(retying, reason) }
  claim @start == old @start and @game.is_trial == old @game.is_trial

  refusal = @game.retie(retying)
  if refusal is none { @moves.push(:retie(retying)) }
  refusal
}

// The game as it was before its last move. Undo may have forgotten that, so it's played again.
fn Playthrough.without_last_move(self) -> Playthrough {
  require not @moves.is_empty()
  claim result.start == @start and result.game.is_trial == @game.is_trial
  claim result.moves == @moves[..@moves.size - 1]

  var earlier = Playthrough(@start, is_trial: @game.is_trial)
  for at, move in @moves[..@moves.size - 1] {
    invariant earlier.moves == @moves[..at]

    proof a_legal_game_begins_legally(Game(@start, is_trial: @game.is_trial), @moves, at + 1)
    _ = earlier.play(move)
  }

  earlier
}

// The one retying that does the work of the last move and then `next`, which the corral allows. If
// the rope goes back where it was, that's from a post to itself. There's none if the rope would
// have neither of its earlier ends, since moving both for one move would beat par.
fn Playthrough.merged_with_last(self, next: Retying) -> Retying? {
  :retie(last) = try @moves.last() else return none
  if next.rope != last.rope { return none }
  if next.from == last.to { return Retying { ..last, to: next.to } }
  if next.to == last.from { return Retying { ..next, to: last.to } }
  none
}

// A game, and the steps that Undo goes back through.
pub data Progress { played: Playthrough, history: undo.History<Playthrough> }

// Returns false if there's no step to take back.
pub fn Progress.undo(edit self) -> Bool { @history.undo(edit @played) }

// What came of a player's retying. A correction replaces the last move, or else cancels it.
pub type Outcome = refused(Refusal) | charged | corrected | canceled

// How many of the ends that the rope had before the last move it has after `next`. It's 0 too
// unless that move was a retying of the same rope.
spec fn Playthrough.earlier_ends_kept(self, next: Retying) -> Int {
  some(:retie(last)) = @moves.last() else return 0
  if last.rope != next.rope { return 0 }
  earlier =
    replayed(Game(@start, is_trial: @game.is_trial), @moves[..@moves.size - 1]) else return 0
  ends = [@game.corral.ropes[next.rope].far_end(next.from), next.to]
  ends.count(end => earlier.corral.ropes[next.rope].is_tied_to(end))
}

// A correction is an Undo and a fresh retying, so the moves that are saved never hold one.
pub fn Progress.retie(edit self, retying: Retying) -> Outcome {
  require not @played.game.is_won()
  spec was = old @played
  claim (result is :refused(_)) == not was.game.corral.allows(retying)
  claim match result {
    :refused(reason) => self == old self and was.game.corral.has_reason(retying, reason)
    :charged =>
      was.earlier_ends_kept(retying) == 0 and @played.moves == was.moves + [Move.retie(retying)]
    :corrected => was.earlier_ends_kept(retying) == 1
      and @played.moves.size == was.moves.size
      and @played.moves[..was.moves.size - 1] == was.moves[..was.moves.size - 1]
    :canceled =>
      was.earlier_ends_kept(retying) == 2 and @played.moves == was.moves[..was.moves.size - 1]
  }

  // Whatever it costs, the knot goes where the player put it, and no sack or other rope moves.
  claim result is :refused(_) or @played.game.corral.is_retied_from(was.game.corral, retying)
  claim @played.game.sacks == was.game.sacks
  claim @played.start == was.start and @played.game.is_trial == was.game.is_trial

  before = copy @played
  if @played.retie(retying) is some(refusal) { return :refused(refusal) }
  merged = before.merged_with_last(retying) else {
    @history.record(before)
    return :charged
  }

  spec wanted = @played.game.corral

  // Undo drops the last move's step, if it still has it.
  _ = @undo()
  @played = before.without_last_move()
  if merged.from == merged.to { return :canceled }

  @history.record(@played)

  // This can't be refused, since it leads to ropes that have just been allowed.
  proof a_retying_to_a_corral_is_allowed(@played.game.corral, wanted, merged)
  _ = @played.retie(merged)
  :corrected
}

// Plays a saved game's moves again. If one isn't legal, or they win, the game starts afresh.
pub fn resume(start: Corral, moves: [Move]) -> Progress {
  spec is_unfinished = replayed(Game(start), moves) is some(game) and not game.is_won()
  claim if is_unfinished { result.played.moves == moves } else { result.played.moves.is_empty() }
  claim result.played.start == start and not result.played.game.is_trial

  var played = Playthrough(start), history = undo.History<Playthrough>.new()
  afresh = Progress { played, history }
  for at, move in moves {
    invariant played.start == start and played.moves == moves[..at] and not played.game.is_trial

    proof a_legal_game_begins_legally(Game(start), moves, at + 1)
    if moves.size - at <= history.max_steps { history.record(played) }
    if not played.play(move) { return afresh }
  }

  if played.game.is_won() { afresh } else { Progress { played, history } }
}

// Whether these are legal moves that load the herd.
pub fn is_a_win(start: Corral, moves: [Move]) -> Bool {
  claim result == (replayed(Game(start), moves) is some(game) and game.is_won())

  var played = Playthrough(start)
  for at, move in moves {
    invariant played.start == start and played.moves == moves[..at] and not played.game.is_trial

    proof a_legal_game_begins_legally(Game(start), moves, at + 1)
    if not played.play(move) { return false }
  }

  played.game.is_won()
}

proof fn a_legal_game_begins_legally(first: Game, moves: [Move], count: Size) {
  require count <= moves.size
  claim if replayed(first, moves) is not none { replayed(first, moves[..count]) is not none }

  if count < moves.size {
    a_legal_game_begins_legally(first, moves[..moves.size - 1], count)
  }
}

// Returns false if the move isn't legal.
fn Playthrough.play(edit self, move: Move) -> Bool {
  claim result == (after_move(old @game, move) is not none)
  claim @start == old @start and if result { @moves == old @moves + [move] }
  claim @game.is_trial == old @game.is_trial

  not @game.is_won() and match move {
    :add_sack(llama) => @add_sack(llama) is not none
    :retie(retying) => @retie(retying) is none
  }
}

pub proof fn an_unfinished_game_comes_back_as_it_was_left(left: Playthrough) {
  require not left.game.is_won() and not left.game.is_trial
  claim resume(left.start, left.moves).played == left
}
