// Keeps unfinished games in the browser, as their moves. Each corral of the trail has a key of its
// own, so that nothing which happens to one game can touch another. The wild herds share one, and
// the corrals that players have made share another.
import json { Json }
import ./destination { Destination }
import ./rules/game { Move }
import ./rules/link { code_of }
import ./rules/playthrough { Playthrough }
import ./rules/trail { trail }

data SavedGame { wild_herd: Int? = none, made: Text? = none, moves: List<Move> }
SavedGame is Json { is_saved = true }

fn key_of(destination: Destination) -> Text {
  claim (result == "made game") == (destination is :made(_))

  match destination {
    :corral(at) => "game/{trail[at].title}"
    :wild(_) => "wild game"
    :made(_) => "made game"
  }
}

// A game under a shared key names its corral. One of the trail names none, since its key does.
data Owner { wild_herd: Int? = none, made: Text? = none }

fn as_owner(destination: Destination) -> Owner {
  match destination {
    :corral(_) => Owner {}
    :wild(number) => Owner { wild_herd: number }
    :made(made) => Owner { made: code_of(made.draft) }
  }
}

// Whose game is under a corral's key.
type Found = its_own(List<Move>) | another_corrals | nobodys

fn look_up(destination: Destination) -> Found {
  text = Storage.get(:local, key_of(destination)) else return :nobodys
  SavedGame { wild_herd, made, moves } = json.try_decode<SavedGame>(text) else return :nobodys
  owner = Owner { wild_herd, made }
  if owner == as_owner(destination) { return :its_own(moves) }
  if owner == Owner {} { :nobodys } else { :another_corrals }
}

// These may have been edited by hand, so they needn't be legal.
pub fn moves_at(destination: Destination) -> List<Move> {
  if look_up(destination) is :its_own(moves) { moves } else { [] }
}

// Whether this corral shares its key, and the latest move was made in another that does.
pub fn is_displaced(destination: Destination) -> Bool {
  destination is not :corral(_) and look_up(destination) is :another_corrals
}

// What's written to the browser's storage. With no text, the key is removed.
pub data Entry { key: Text, text: Text? }

pub type Keeping = saved | refused(Entry) | only_a_trial

pub fn keep(destination: Destination, played: Playthrough) -> Keeping {
  // A made corral never writes over a game of the trail or the wild herd's, or the stars.
  claim before Storage.set(_, key, _) { (key == "made game") == (destination is :made(_)) }

  // A trial is played in front of the open puzzle, and mustn't be taken for its game.
  claim if played.game.is_trial { Storage.set never called }

  // A game that the browser wouldn't take is never passed off as saved.
  claim (result is :saved) == (Storage.set returned true)
  claim (result is :refused(_)) == (Storage.set returned false)
  claim (result is :only_a_trial) == played.game.is_trial

  if played.game.is_trial { return :only_a_trial }
  moves: List<Move> = if played.game.is_won() { [] } else { played.moves }

  // A wild herd or a made corral holds its place even at no moves, since Undo may bring its game
  // back.
  text: Text? = if moves.is_empty() and destination is :corral(_) {
    none
  } else {
    owner = as_owner(destination)
    json.encode(SavedGame { wild_herd: owner.wild_herd, made: owner.made, moves })
  }

  key = key_of(destination)
  if Storage.set(:local, key, text) { :saved } else { :refused(Entry { key, text }) }
}
