// Tells the player that a game couldn't be saved, by the notice that stars and drafts get.
import notices
import ./saved_games { Entry }
import ./slots

live is_showing = notices.all.any(notice => notice.kind == :unsaved_work)
var is_dismissed = false

// Only a slot can raise that notice, and games aren't kept in slots. So one that nothing reads is
// given what the browser has just refused, and is refused in its turn.
pub fn raise(refused: Entry) {
  // A key takes up room too. With both, this is at least as much as there was no room for.
  if not @is_dismissed { slots.stand_in.set("{refused.key}{refused.text else ""}") }
}

pub fn withdraw() {
  if slots.stand_in.has_failed { slots.stand_in.set("") }
}

// The notice also goes by itself, but only once everything has been saved.
task await_dismissal {
  while not @is_dismissed {
    await until @is_showing
    await until not @is_showing
    @is_dismissed = slots.has_any_failed
  }
}
