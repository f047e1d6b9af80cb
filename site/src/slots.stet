// Every slot that the page keeps in the browser. package.stet allows them in no other file, since
// a new one has to join `has_any_failed` below.
import storage
import ./rules/scores { Scores, read_scores }

pub live scores = storage.slot("scores", Scores {}, from_text: read_scores)
pub live sound = storage.slot("sound", true)
pub live draft_code = storage.slot("draft", "", on.outside_change: @outside_draft_changes += 1)

// It stands in for a game that couldn't be saved, as unsaved_notice.stet explains.
pub live stand_in = storage.slot("unsaved game", "")

// If a slot were left out, dismissing its notice would be taken for the notice going by itself.
pub live has_any_failed =
  @scores.has_failed or @sound.has_failed or @draft_code.has_failed or @stand_in.has_failed

// How many times another tab has changed the draft.
pub var outside_draft_changes = 0
