// One attempt at a corral: the moves that a player can make, and when the herd is ready.
import json { Json }
import ./corral { Corral, Refusal, Retying }
import ./sacks { Sacks, Wave, is_cascade, start_of }

pub type Move = add_sack(Size) | retie(Retying)
pub Move is Json

// A trial is a game in a draft, which its maker plays to see what loads can be reached.
pub type Game {
  pub readonly corral: Corral,
  pub readonly sacks: Sacks,
  pub readonly moves: Int,
  pub readonly is_trial: Bool,
}
  // Between moves, no llama is over its limit.
  claim @sacks.is_settled(@corral)

pub fn Game.new(corral: Corral, is_trial: Bool = false) -> Game {
  claim result.moves == 0 and result.corral == corral and result.sacks.is_untouched(corral)
  claim result.is_trial == is_trial

  Game { corral, sacks: Sacks(corral), moves: 0, is_trial }
}

// Returns the cascade, or none if the herder can't reach that llama.
pub fn Game.add_sack(edit self, llama: Size) -> List<Wave>? {
  claim (result is not none) == (@corral.herd.get(llama) is some(found) and found.spot.column == 0)
  claim if result is none {
    identical(self, old self)
  } else {
    @moves == old @moves + 1 and @sacks.handed_out == old @sacks.handed_out + 1
  }

  claim if result is some(waves) {
    start_of(waves, @sacks).has_one_more_than(old @sacks, llama)
      and is_cascade(@corral, waves, @sacks)
  }

  claim @corral == old @corral and @is_trial == old @is_trial
  claim terminates

  if not (try @corral.herd.get(llama)).is_at_gate() { return none }
  @moves += 1
  @sacks.hand_to(@corral, llama)
}

// Returns the reason if the retying is refused, and then it doesn't count as a move.
pub fn Game.retie(edit self, retying: Retying) -> Refusal? {
  claim (result is none) == (old @corral).allows(retying)
  claim if result is some(refusal) {
    identical(self, old self) and @corral.has_reason(retying, refusal)
  } else {
    @corral.is_retied_from(old @corral, retying) and @moves == old @moves + 1
  }

  claim @sacks == old @sacks and @is_trial == old @is_trial
  claim terminates

  refusal = @corral.retie(retying)
  if refusal is none { @moves += 1 }
  refusal
}

pub fn Game.is_won(self) -> Bool {
  claim result
    == (not @is_trial and every at, llama in @corral.herd { @sacks.loads[at] == llama.wants })

  not @is_trial and @sacks.loads == @corral.herd.map(llama => Int(llama.wants))
}

pub type Stars = Int where 1 <= it <= 3

// How many moves over par still earn two stars.
pub const leeway = 3

pub fn stars(moves: Int, par: Int) -> Stars {
  claim (result == 3) == (moves <= par)
  claim (result == 1) == (moves - par > 3)

  if moves <= par { 3 } else if moves <= par + leeway { 2 } else { 1 }
}
