// The buttons that act on the game.
import icons { Icon }
import ./session

pub view Controls() {
  <div class="controls">
    <button disabled={not session.can_undo} on.click={session.undo_move()}>
      <Icon name={icons.undo_2}/>"Undo"
    </button>
    <button disabled={session.attempt.moves == 0} on.click={session.start_over()}>
      <Icon name={icons.rotate_ccw}/>"Start over"
    </button>
    <button disabled={session.attempt.is_won()} on.click={session.ask_for_hint()}>
      <Icon name={icons.lightbulb}/>"Hint"
    </button>
  </div>
}
