// Keeps unfinished games in the browser, as their moves. Each corral of the trail has a key of its
// own, so that nothing which happens to one game can touch another. The wild herds share one.
import json { Json }
import ./destination { Destination }
import ./rules/game { Move }
import ./rules/playthrough { Playthrough }
import ./rules/trail { trail }

data SavedGame { wild_herd: Int? = none, moves: List<Move> }
SavedGame is Json { is_saved = true }

fn key_of(destination: Destination) -> Text {
  match destination {
    :corral(at) => "game/{trail[at].title}"
    :wild(_) => "wild game"
  }
}

fn wild_herd_at(destination: Destination) -> Int? {
  if destination is :wild(number) { number } else { none }
}

fn stored(destination: Destination) -> SavedGame? {
  json.try_decode<SavedGame>(try Storage.get(:local, key_of(destination)))
}

// These may have been edited by hand, so they needn't be legal.
pub fn moves_at(destination: Destination) -> List<Move> {
  saved = stored(destination) else return []
  if saved.wild_herd == wild_herd_at(destination) { saved.moves } else { [] }
}

// Whether this is a wild herd, and the latest move in the wild was made in another.
pub fn is_displaced(destination: Destination) -> Bool {
  :wild(number) = destination else return false
  stored(destination)?.wild_herd is some(latest) and latest != number
}

pub fn keep(destination: Destination, played: Playthrough) {
  moves: List<Move> = if played.game.is_won() { [] } else { played.moves }

  // A wild herd holds its place even at no moves, since Undo may bring its game back.
  text: Text? = if moves.is_empty() and destination is :corral(_) {
    none
  } else {
    json.encode(SavedGame { wild_herd: wild_herd_at(destination), moves })
  }

  // If the browser won't save, the game goes on without.
  _ = Storage.set(:local, key_of(destination), text)
}
