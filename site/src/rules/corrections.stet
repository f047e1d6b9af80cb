// What a retying costs. Retying the rope that the last move retied may be a free correction.
import ./corral { Refusal, Retying, a_retying_to_a_corral_is_allowed }
import ./game { Game, Move }
import ./playthrough { Playthrough, replayed }

// What came of a player's retying. The last two are corrections, which replace the last move or
// take it back.
pub type Outcome = refused(Refusal) | charged | corrected | rope_put_back

// How many of the ends that the rope had before the last move it has after `next`. It's 0 too
// unless that move was a retying of the same rope.
spec fn earlier_ends_kept(played: Playthrough, next: Retying) -> Int {
  some(:retie(last)) = played.moves.last() else return 0
  if last.rope != next.rope { return 0 }
  first = Game(played.start, is_trial: played.game.is_trial)
  earlier = replayed(first, played.moves[..played.moves.size - 1]) else return 0
  ends = [played.game.corral.ropes[next.rope].far_end(next.from), next.to]
  ends.count(end => earlier.corral.ropes[next.rope].is_tied_to(end))
}

// Returns the outcome, and the game as it then stands. A correction is played as an ordinary
// retying in place of the last move, so the moves that are saved never hold one.
pub fn after_retying(was: Playthrough, retying: Retying) -> (Outcome, Playthrough) {
  require not was.game.is_won()
  spec outcome = result.0
  spec now = result.1
  claim (outcome is :refused(_)) == not was.game.corral.allows(retying)
  claim match outcome {
    :refused(reason) => now == was and was.game.corral.has_reason(retying, reason)
    :charged =>
      earlier_ends_kept(was, retying) == 0 and now.moves == was.moves + [Move.retie(retying)]
    :corrected => earlier_ends_kept(was, retying) == 1
      and now.moves.size == was.moves.size
      and now.moves[..was.moves.size - 1] == was.moves[..was.moves.size - 1]
    :rope_put_back =>
      earlier_ends_kept(was, retying) == 2 and now.moves == was.moves[..was.moves.size - 1]
  }

  // Whatever it costs, the knot goes where the player put it, and no sack or other rope moves.
  claim outcome is :refused(_) or now.game.corral.is_retied_from(was.game.corral, retying)
  claim now.game.sacks == was.game.sacks
  claim now.start == was.start and now.game.is_trial == was.game.is_trial

  var as_a_move = was
  if as_a_move.retie(retying) is some(refusal) { return (:refused(refusal), was) }
  merged = merged_with_last(was, retying) else return (:charged, as_a_move)

  var corrected = was.without_last_move()
  if merged.from == merged.to { return (:rope_put_back, corrected) }

  // This can't be refused, since it leads to ropes that have just been allowed.
  proof a_retying_to_a_corral_is_allowed(corrected.game.corral, as_a_move.game.corral, merged)
  _ = corrected.retie(merged)
  (:corrected, corrected)
}

// The one retying that does the work of the last move and then `next`, which the corral allows. If
// the rope goes back where it was, that's from a post to itself. There's none if the rope would
// have neither of its earlier ends, since moving both for one move would beat par.
fn merged_with_last(played: Playthrough, next: Retying) -> Retying? {
  :retie(last) = try played.moves.last() else return none
  if next.rope != last.rope { return none }
  if next.from == last.to { return Retying { ..last, to: next.to } }
  if next.to == last.from { return Retying { ..next, to: last.to } }
  none
}
