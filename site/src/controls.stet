// The buttons that act on the game.
import icons { Icon }
import ./hinting
import ./navigation
import ./session

pub view Controls() {
  <div class="controls">
    <button disabled={not session.can_undo} on.click={session.undo_move()}>
      <Icon name={icons.undo_2}/>"Undo"
    </button>
    <button disabled={session.attempt.moves == 0} on.click={session.start_over()}>
      <Icon name={icons.rotate_ccw}/>"Start over"
    </button>
    <button disabled={session.attempt.is_won()} on.click={hinting.ask_for_hint()}>
      <Icon name={icons.lightbulb}/>"Hint"
    </button>
  </div>
}

// These keep to one row, since a second would leave a phone's knots too small.
pub view TrialControls() {
  <div class="controls trial">
    <button
      class="icon"
      aria-label="Undo"
      data-tip="Undo"
      disabled={not session.can_undo}
      on.click={session.undo_move()}
    >
      <Icon name={icons.undo_2}/>
    </button>
    <button
      class="icon"
      aria-label="Start over"
      data-tip="Start over"
      disabled={session.attempt.moves == 0}
      on.click={session.start_over()}
    >
      <Icon name={icons.rotate_ccw}/>
    </button>
    <button aria-label="Back to the draft" on.click={navigation.end_trial()}>"Back"</button>
    <button class="primary" on.click={navigation.want_these_loads()}>"Want these loads"</button>
  </div>
}
