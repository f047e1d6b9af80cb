// Asks the herder for a hint.
import ./aside
import ./rules/hints { hint_for }
import ./session

pub action ask_for_hint() {
  restart if running

  if session.attempt.is_won() or session.attempt.is_trial { return }
  session.let_go()
  session.say(:thinking)

  // The search holds up the page for a moment, so the herder first gets to say so. Anything that
  // the player does meanwhile changes the remark, and calls the hint off.
  await sleep(200ms)
  if session.remark is not :thinking { return }

  // In a made corral it may take seconds, which is too long to hold up the page.
  hint = if session.open_at is :made(_) {
    await aside.hint(copy session.progress, session.puzzle.par)
  } else {
    hint_for(copy session.progress, session.puzzle.par)
  }

  if session.remark is :thinking { session.say(:hint(hint)) }
}
