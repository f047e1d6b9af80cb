// The bar above the corral.
import icons { Icon }
import ./session

pub view Masthead(on.map) {
  <header>
    <h1>"One Sack Too Many"</h1>
    <hgroup><p>{session.open_at.caption()}</p><h2>{session.puzzle.title}</h2></hgroup>
    <div class="tools">
      <button on.click={on.map()}><Icon name={icons.map}/>"Corrals"</button>
    </div>
  </header>
}
