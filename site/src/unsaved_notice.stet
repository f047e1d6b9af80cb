// Tells the player that a game couldn't be saved, by the notice that stars and drafts get.
import notices
import storage
import ./drafting
import ./session
import ./sound

// Only a slot can raise that notice, and games aren't kept in slots. So this one is given what the
// browser has just refused, and is refused in its turn. Nothing reads it.
live stand_in = storage.slot("unsaved game", "")

live is_showing = notices.all.any(notice => notice.kind == :unsaved_work)
var is_dismissed = false

pub fn raise(refused: Str) {
  if not @is_dismissed { @stand_in.set(refused) }
}

pub fn withdraw() {
  if @stand_in.has_failed { @stand_in.set("") }
}

// The notice also goes by itself, but only once everything has been saved.
task await_dismissal {
  while not @is_dismissed {
    await until @is_showing
    await until not @is_showing
    @is_dismissed =
      @stand_in.has_failed or session.are_scores_unsaved or drafting.is_unsaved or sound.is_unsaved
  }
}
