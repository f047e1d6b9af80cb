// A puzzle about loading a roped herd of llamas. README.md has a map of the files.
import ./board { Board }
import ./masthead { Masthead }
import ./panel { Panel }
import ./session
import ./trail_map { TrailMap }

var shows_map = false

view Page() {
  <div class="game" on.keydown.escape={session.put_back()}>
    <title>"{session.puzzle.title} · One Sack Too Many"</title>
    <Masthead on.map={@shows_map = true}/>
    <main><Board/></main>
    <Panel/>
    if @shows_map { <TrailMap on.close={@shows_map = false}/> }
  </div>
}
