// Keeps unfinished games in the browser, as their moves. Each corral of the trail has a key of its
// own, so that nothing which happens to one game can touch another. The wild herds share one, and
// the corrals that players have made share another.
import json { Json }
import ./destination { Destination }
import ./rules/game { Move }
import ./rules/link { code_of }
import ./rules/playthrough { Playthrough }
import ./rules/trail { trail }

data SavedGame { wild_herd: Int? = none, made: Text? = none, moves: List<Move> }
SavedGame is Json { is_saved = true }

fn key_of(destination: Destination) -> Text {
  claim (result == "made game") == (destination is :made(_))

  match destination {
    :corral(at) => "game/{trail[at].title}"
    :wild(_) => "wild game"
    :made(_) => "made game"
  }
}

fn wild_herd_at(destination: Destination) -> Int? {
  if destination is :wild(number) { number } else { none }
}

fn code_at(destination: Destination) -> Text? {
  if destination is :made(made) { code_of(made.draft) } else { none }
}

fn SavedGame.is_for(self, destination: Destination) -> Bool {
  @wild_herd == wild_herd_at(destination) and @made == code_at(destination)
}

fn stored(destination: Destination) -> SavedGame? {
  json.try_decode<SavedGame>(try Storage.get(:local, key_of(destination)))
}

// These may have been edited by hand, so they needn't be legal.
pub fn moves_at(destination: Destination) -> List<Move> {
  saved = stored(destination) else return []
  if saved.is_for(destination) { saved.moves } else { [] }
}

// Whether this corral shares its key, and the latest move was made in another that does.
pub fn is_displaced(destination: Destination) -> Bool {
  if destination is :corral(_) { return false }
  saved = stored(destination) else return false
  (saved.wild_herd is not none or saved.made is not none) and not saved.is_for(destination)
}

// What's written to the browser's storage. With no text, the key is removed.
pub data Entry { key: Text, text: Text? }

pub type Keeping = saved | refused(Entry) | only_a_trial

pub fn keep(destination: Destination, played: Playthrough) -> Keeping {
  // A made corral never writes over a game of the trail or the wild herd's, or the stars.
  claim before Storage.set(_, key, _) { (key == "made game") == (destination is :made(_)) }

  // A trial is played in front of the open puzzle, and mustn't be taken for its game.
  claim if played.game.is_trial { Storage.set never called }

  // A game that the browser wouldn't take is never passed off as saved.
  claim (result is :saved) == (Storage.set returned true)
  claim (result is :refused(_)) == (Storage.set returned false)
  claim (result is :only_a_trial) == played.game.is_trial

  if played.game.is_trial { return :only_a_trial }
  moves: List<Move> = if played.game.is_won() { [] } else { played.moves }

  // A wild herd or a made corral holds its place even at no moves, since Undo may bring its game
  // back.
  text: Text? = if moves.is_empty() and destination is :corral(_) {
    none
  } else {
    json.encode(SavedGame {
      wild_herd: wild_herd_at(destination),
      made: code_at(destination),
      moves,
    })
  }

  key = key_of(destination)
  if Storage.set(:local, key, text) { :saved } else { :refused(Entry { key, text }) }
}
