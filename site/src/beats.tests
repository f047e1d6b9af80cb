import ./rules/game { Game }
import ./rules/trail { trail }

// The loads and then the cart's count, once a beat's sacks have landed.
fn after_landing(beat: Beat) -> List<Int> {
  var piles = piles_of(beat.sacks)
  for toss in beat.tosses {
    if toss.from is some(llama) { piles[llama] -= 1 }
    piles[if toss.to is :llama(llama) { llama } else { piles.size - 1 }] += 1
  }

  piles
}

fn piles_of(sacks: Sacks) -> List<Int> { sacks.loads + [sacks.returned] }

test "the sacks that are seen to fly account for every change from one beat to the next" {
  var game = Game(trail[each(0..trail.size)].corral)
  for _ in 0..12 {
    before = copy game.sacks
    waves = game.add_sack(0) else panic("the first llama is at the gate")
    played = beats_of(game.corral, before, 0, waves)
    for at, beat in played {
      expect after_landing(beat) == piles_of(played.get(at + 1)?.sacks else game.sacks)
    }
  }
}
