// The strip under the corral, with the herder's words and the score.
import ./bench { Bench }
import ./controls { Controls, TrialControls }
import ./drafting
import ./navigation
import ./opinion { Opinion }
import ./pictures/herder { HerderFace }
import ./session
import ./victory { Victory }

// The workshop shares the two live regions, since a screen reader misses the first words in a new
// one.
pub view Panel() {
  is_drafting = navigation.screen == :workshop

  <footer class="panel" class.pinned={is_drafting}>
    <div class="message" role="status">
      if is_drafting {
        <Speech><Opinion/></Speech>
      } else if session.is_celebrating {
        <Victory/>
      } else {
        <Speech>{session.remark.words(session.advice, session.attempt.corral)}</Speech>
      }
    </div>
    <p class="news sr-only" aria-live="polite">
      {if is_drafting { drafting.news } else { session.news }}
    </p>
    if is_drafting {
      <Bench/>
    } else {
      <Tally/>
      if session.attempt.is_trial { <TrialControls/> } else { <Controls/> }
    }
  </footer>
}

view Speech(children: view()) {
  <div class="speech">
    <svg viewBox="-34 -94 68 72" aria-hidden="true"><HerderFace/></svg>
    <p class="remark">children()</p>
  </div>
}

view Tally() {
  sacks = session.sacks

  <div class="tally">
    <p class="moves">
      <strong>{session.attempt.moves.with_noun("move", "moves")}</strong>
      if not session.attempt.is_trial { " · par {session.puzzle.par}" }
    </p>
    <p class="ledger">
      "{sacks.loads.sum()} on llamas + {sacks.returned} in the cart = {sacks.handed_out} handed out"
    </p>
  </div>
}
