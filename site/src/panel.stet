// The strip under the corral, with the herder's words and the score.
import ./pictures/herder { HerderFace }
import ./session

pub view Panel() {
  <footer class="panel">
    <Speech/>
    <Tally/>
  </footer>
}

view Speech() {
  <div class="speech">
    <svg viewBox="-34 -94 68 72" aria-hidden="true"><HerderFace/></svg>
    <p class="remark" role="status">
      {session.remark.words(session.puzzle, session.attempt.corral)}
    </p>
    <p class="news sr-only" aria-live="polite">{session.news}</p>
  </div>
}

view Tally() {
  sacks = session.sacks

  <div class="tally">
    <p class="moves">
      <strong>{session.attempt.moves.with_noun("move", "moves")}</strong>
      " · par {session.puzzle.par}"
    </p>
    <p class="ledger">
      "{sacks.loads.sum()} on llamas + {sacks.returned} in the cart = {sacks.handed_out} handed out"
    </p>
  </div>
}
