// The strip under the corral, with the herder's words and the score.
import ./controls { Controls }
import ./pictures/herder { HerderFace }
import ./session
import ./victory { Victory }

pub view Panel() {
  <footer class="panel">
    <div class="message" role="status">
      if session.is_celebrating { <Victory/> } else { <Speech/> }
    </div>
    <p class="news sr-only" aria-live="polite">{session.news}</p>
    <Tally/>
    <Controls/>
  </footer>
}

view Speech() {
  <div class="speech">
    <svg viewBox="-34 -94 68 72" aria-hidden="true"><HerderFace/></svg>
    <p class="remark">{session.remark.words(session.puzzle, session.attempt.corral)}</p>
  </div>
}

view Tally() {
  sacks = session.sacks

  <div class="tally">
    <p class="moves">
      <strong>{session.attempt.moves.with_noun("move", "moves")}</strong>
      " · par {session.puzzle.par}"
    </p>
    <p class="ledger">
      "{sacks.loads.sum()} on llamas + {sacks.returned} in the cart = {sacks.handed_out} handed out"
    </p>
  </div>
}
