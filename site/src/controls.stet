// The buttons that act on the game.
import icons { Icon }
import ./session

pub view Controls() {
  <div class="controls">
    <button disabled={not session.can_undo} on.click={session.undo_move()}>
      <Icon name={icons.undo_2}/>"Undo"
    </button>
    <button disabled={session.attempt.moves == 0} on.click={session.start_over()}>
      <Icon name={icons.rotate_ccw}/>"Start over"
    </button>
    if not session.attempt.is_trial {
      <button disabled={session.attempt.is_won()} on.click={session.ask_for_hint()}>
        <Icon name={icons.lightbulb}/>"Hint"
      </button>
    }
  </div>
  if session.attempt.is_trial {
    <div class="controls">
      <button on.click={session.end_trial()}><Icon name={icons.hammer}/>"Back to the draft"</button>
      <button class="primary" on.click={session.want_these_loads()}>
        <Icon name={icons.check}/>"Want these loads"
      </button>
    </div>
  }
}
