// Breaks a move into beats, which are shown one after another so that a cascade can be followed.
import ./rules/corral { Corral }
import ./rules/ropes { Post }
import ./rules/sacks { Sacks, Wave }

pub table Act | milliseconds: Int {
  handing     | 300
  fuming      | 340
  shrugging   | 440
}

// A sack in the air. One that comes from no llama is the herder's.
pub data Toss { from: Size?, to: Post }

// In `sacks`, a sack that's in the air still counts where it came from.
pub data Beat { act: Act, sacks: Sacks, tosses: List<Toss> = [], wave: Int = 0 }

pub fn beats_of(corral: Corral, before: Sacks, llama: Size, waves: [Wave]) -> List<Beat> {
  handed = Toss { from: none, to: :llama(llama) }
  var beats: List<Beat> = [Beat { act: :handing, sacks: before, tosses: [handed] }]
  for at, wave in waves {
    tosses = wave.shruggers.flat_map(shrugger => tosses_from(corral, shrugger))
    beats.push(Beat { act: :fuming, sacks: wave.before, wave: at })
    beats.push(Beat { act: :shrugging, sacks: wave.before, tosses, wave: at })
  }

  beats
}

fn tosses_from(corral: Corral, llama: Size) -> List<Toss> {
  corral.roped_to(llama).map(post => Toss { from: llama, to: post })
}
