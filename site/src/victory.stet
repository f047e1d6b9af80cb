// What takes the place of the herder's advice once the herd is loaded.
import icons { Icon }
import ./pictures/rating { Rating }
import ./rules/game { stars }
import ./session
import ./sound

pub view Victory() {
  task cheer { sound.play_fanfare() }

  (moves, par) = (session.attempt.moves, session.puzzle.par)

  <div class="victory">
    <span class="stars"><Rating stars={stars(moves, par)}/></span>
    <div>
      <strong>"Ready for the trail!"</strong>
      <span class="verdict">
        if moves <= par {
          "Nobody could do it in fewer moves."
        } else {
          "It can be done in {par} moves."
        }
      </span>
    </div>
    if session.open_at.next() is some(next) {
      <a class="button primary" href={next.address()} autofocus>
        if next is :wild(_) { "A wild herd" } else { "Next corral" }
        <Icon name={icons.arrow_right}/>
      </a>
    } else {
      <a class="button primary" href={session.open_at.workshop_address()} autofocus>
        <Icon name={icons.hammer}/>"Make a corral"
      </a>
    }
  </div>
}
