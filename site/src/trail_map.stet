// The dialog for choosing a corral.
import icons { Icon }
import widgets/dialog
import ./destination { Destination }
import ./navigation
import ./pictures/rating { Rating }
import ./pictures/sketch { Sketch }
import ./rules/puzzle { Puzzle }
import ./rules/trail { trail }
import ./rules/wild { herd_count }
import ./scoreboard
import ./session

pub view TrailMap(on.close) {
  var surprise = Destination.wild(1 + Random.below(herd_count))
  live earned = trail.sum(puzzle => scoreboard.best.stars_for(puzzle))

  <dialog.Dialog class="map" aria-label="The trail" on.close={on.close()}>
    <header>
      <h2>"The trail"</h2>
      <p class="total">"{@earned} of {trail.size * 3} stars"</p>
      <button class="ghost icon" aria-label="Close" on.click={on.close()}>
        <Icon name={icons.x}/>
      </button>
    </header>
    <ol>
      for at, puzzle in trail key at {
        <li><Stop at={at} puzzle={puzzle} on.choose={on.close()}/></li>
      }
    </ol>
    <footer>
      <p>"Off the trail, there are more herds than you could ever load. Or make your own."</p>
      <a class="button" href={@surprise.address()} on.click={on.close()}>
        <Icon name={icons.dices}/>"Find a wild herd"
      </a>
      <a class="button" href={session.open_at.workshop_address()} on.click={on.close()}>
        <Icon name={icons.hammer}/>"Workshop"
      </a>
    </footer>
  </dialog.Dialog>
}

view Stop(at: Size, puzzle: Puzzle, on.choose) {
  stop = Destination.corral(at)

  <a
    class="stop"
    href={stop.address()}
    aria-current={if stop == session.open_at and navigation.screen == :game { "page" }}
    on.click={on.choose()}
  >
    <span class="name">"{at + 1}. {puzzle.title}"</span>
    <Sketch corral={puzzle.corral}/>
    <Rating stars={scoreboard.best.stars_for(puzzle)}/>
  </a>
}
