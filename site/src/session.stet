// The game that's being played, and everything that a player can do to it.
import ./remarks { Remark, cascade_report }
import ./rules/game { Game }
import ./rules/trail { trail }

pub var puzzle = trail[0]
pub var attempt = Game(trail[0].corral)
pub var remark = Remark.advice

// What the latest move did, which is only for screen readers.
pub var news = ""

pub live sacks = @attempt.sacks

pub fn add_sack(llama: Size) {
  if @attempt.is_won() { return }
  waves = @attempt.add_sack(llama) else {
    @remark = :out_of_reach(llama)
    return
  }

  @remark = :advice
  @news = cascade_report(@attempt.corral, llama, waves)
}
