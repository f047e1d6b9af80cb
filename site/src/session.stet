// The game that's being played, and everything that a player can do to it.
import ./beats { beats_of }
import ./playback
import ./remarks { Remark, cascade_report }
import ./rules/game { Game }
import ./rules/trail { trail }

pub var puzzle = trail[0]
pub var attempt = Game(trail[0].corral)
pub var remark = Remark.advice

// What the latest move did, which is only for screen readers.
pub var news = ""

// The sacks as they're shown, which lag behind the game while a cascade plays.
pub live sacks = if playback.showing is some(showing) { showing.beat.sacks } else { @attempt.sacks }

pub fn add_sack(llama: Size) {
  if @attempt.is_won() { return }
  before = copy @attempt.sacks
  waves = @attempt.add_sack(llama) else {
    @remark = :out_of_reach(llama)
    return
  }

  @remark = :advice
  @news = cascade_report(@attempt.corral, llama, waves)
  playback.play(beats_of(@attempt.corral, before, llama, waves))
}
