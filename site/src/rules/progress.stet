// A game, and the steps that Undo goes back through. Only this file records or drops a step.
import extra/undo
import ./corral { Corral, Retying }
import ./corrections { Outcome, after_retying }
import ./game { Game, Move }
import ./playthrough { Playthrough, a_legal_game_begins_legally, replayed }
import ./sacks { Wave }

pub type Progress { pub readonly played: Playthrough, history: undo.History<Playthrough> }

pub fn Progress.new(start: Corral, is_trial: Bool = false) -> Progress {
  Progress { played: Playthrough(start, is_trial: is_trial), history: undo.History.new() }
}

// Returns the cascade, or none if the herder can't reach that llama.
pub fn Progress.add_sack(edit self, llama: Size) -> List<Wave>? {
  require not @played.game.is_won()

  before = copy @played
  waves = try @played.add_sack(llama)
  @history.record(before)
  waves
}

pub fn Progress.retie(edit self, retying: Retying) -> Outcome {
  require not @played.game.is_won()
  claim (result, @played) == after_retying(old @played, retying)
  claim if result is :refused(_) { self == old self }

  (outcome, next) = after_retying(@played, retying)
  match outcome {
    :refused(_) => return outcome
    :charged => @history.record(@played)
    // A correction shares the step of the move that it replaces, unless Undo has forgotten that.
    :corrected => if not @can_undo() { @history.record(@played.without_last_move()) }
    :rope_put_back => @drop_last_step()
  }

  @played = next
  outcome
}

// A history only drops a step by undoing it, so that's done to a spare copy of the game.
fn Progress.drop_last_step(edit self) {
  var spare = copy @played
  @history.undo(edit spare)
}

// It's one step, so Undo takes it back. Returns false, and does nothing, at no moves.
pub fn Progress.start_over(edit self) -> Bool {
  if @played.moves.is_empty() { return false }
  afresh = Playthrough(@played.start, is_trial: @played.game.is_trial)
  @history.record(replace(edit @played, afresh))
  true
}

pub fn Progress.can_undo(self) -> Bool { @history.can_undo() }

// Returns false if there's no step to take back.
pub fn Progress.undo(edit self) -> Bool { @history.undo(edit @played) }

// Plays a saved game's moves again. If one isn't legal, or they win, the game starts afresh.
pub fn resume(start: Corral, moves: [Move]) -> Progress {
  spec is_unfinished = replayed(Game(start), moves) is some(game) and not game.is_won()
  claim if is_unfinished { result.played.moves == moves } else { result.played.moves.is_empty() }
  claim result.played.start == start and not result.played.game.is_trial

  var played = Playthrough(start), history = undo.History<Playthrough>.new()
  afresh = Progress { played, history }
  for at, move in moves {
    invariant played.start == start and played.moves == moves[..at] and not played.game.is_trial

    proof a_legal_game_begins_legally(Game(start), moves, at + 1)
    if moves.size - at <= history.max_steps { history.record(played) }
    if not played.play(move) { return afresh }
  }

  if played.game.is_won() { afresh } else { Progress { played, history } }
}

pub proof fn an_unfinished_game_comes_back_as_it_was_left(left: Playthrough) {
  require not left.game.is_won() and not left.game.is_trial
  claim resume(left.start, left.moves).played == left
}
