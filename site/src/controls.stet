// The buttons that act on the game.
import icons { Icon }
import ./hinting
import ./navigation
import ./session

pub view Controls() {
  <div class="controls">
    <WaysBack/>
    <button disabled={session.attempt.is_won()} on.click={hinting.ask_for_hint()}>
      <Icon name={icons.lightbulb}/>"Hint"
    </button>
  </div>
}

// These keep to one row, since a second would leave a phone's knots too small.
pub view TrialControls() {
  <div class="controls trial">
    <WaysBack is_compact/>
    <button aria-label="Back to the draft" on.click={navigation.end_trial()}>"Back"</button>
    <button class="primary" on.click={navigation.want_these_loads()}>"Want these loads"</button>
  </div>
}

view WaysBack(is_compact: Bool = false) {
  <WayBack
    label="Undo"
    is_compact={is_compact}
    disabled={not session.can_undo}
    on.click={session.undo_move()}
  >
    <Icon name={icons.undo_2}/>
  </WayBack>
  <WayBack
    label="Start over"
    is_compact={is_compact}
    disabled={session.attempt.moves == 0}
    on.click={session.start_over()}
  >
    <Icon name={icons.rotate_ccw}/>
  </WayBack>
}

// A compact button shows only its icon, and has its label as a tip.
view WayBack(label: Str, is_compact: Bool, children: view(), ...button) {
  tip = if is_compact { label } else { none }

  <button class.icon={is_compact} aria-label={tip} data-tip={tip} ...>
    children()
    if not is_compact { {label} }
  </button>
}
