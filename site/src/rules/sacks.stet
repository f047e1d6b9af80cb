// Where the sacks are, and how a llama that's over its limit shrugs them off.
import ./corral { Corral, rope_count }
import ./ropes { Post, Rope, is_within, is_within_more, ropes_between }

part lemmas/sacks

pub type Sacks {
  pub readonly loads: List<Int>,
  pub readonly returned: Int,
  pub readonly handed_out: Int,
}
  // No sack is ever made or lost, even in the middle of a cascade.
  claim @loads.sum() + @returned == @handed_out
  claim @returned >= 0 and every load in @loads { load >= 0 }

// One round of a cascade, in which every llama that's over its limit shrugs once.
pub data Wave { before: Sacks, shruggers: List<Size> }

// The sacks that the llamas start with count as handed out.
pub fn Sacks.new(corral: Corral) -> Sacks {
  claim result.is_untouched(corral)

  loads = corral.herd.map(llama => Int(llama.starts_with))
  Sacks { handed_out: loads.sum(), loads, returned: 0 }
}

// Each llama has just the sacks that it starts with, and the cart is empty.
pub spec fn Sacks.is_untouched(self, corral: Corral) -> Bool {
  @returned == 0
    and @loads.size == corral.herd.size
    and every at, llama in corral.herd { @loads[at] == llama.starts_with }
}

pub spec fn Sacks.is_settled(self, corral: Corral) -> Bool {
  @loads.size == corral.herd.size
    and every llama in 0..@loads.size { @loads[llama] <= corral.herd[llama].limit }
}

// Gives a llama one sack, and returns the cascade that follows, which may be empty.
pub fn Sacks.hand_to(edit self, corral: Corral, llama: Size) -> List<Wave> {
  proved require @loads.size == corral.herd.size and llama < @loads.size
  claim @handed_out == old @handed_out + 1
  claim @is_settled(corral)
  claim start_of(result, self).has_one_more_than(old self, llama)
  claim is_cascade(corral, result, self)

  // No cascade goes on for ever, which would hang the page.
  claim terminates

  @loads[llama] += 1
  @handed_out += 1

  var waves = List<Wave>()
  while @ripple(corral) is some(wave) {
    // The waves so far lead fairly from the sack that was handed over to where the sacks are now.
    invariant start_of(waves, self).has_one_more_than(old self, llama)
      and is_cascade(corral, waves, self)
    decreases unrest(corral, @loads)

    proof unrest_is_not_negative(corral, @loads, @loads.size)
    waves.push(wave)
  }

  waves
}

// The herder has handed this llama one more sack, and no other sack has moved.
pub spec fn Sacks.has_one_more_than(self, before: Sacks, llama: Size) -> Bool {
  llama < before.loads.size
    and @loads == before.loads.with_item_at(llama, before.loads[llama] + 1)
    and @returned == before.returned
    and @handed_out == before.handed_out + 1
}

// Where the sacks were before the first shrug of a cascade that leaves them at `end`.
pub spec fn start_of(waves: [Wave], end: Sacks) -> Sacks {
  if waves.is_empty() { end } else { waves[0].before }
}

// Each wave leads fairly to the next, and the last one to `end`.
pub spec fn is_cascade(corral: Corral, waves: [Wave], end: Sacks) -> Bool {
  every at, wave in waves {
    wave.is_fair(corral, if at + 1 < waves.size { waves[at + 1].before } else { end })
  }
}

// The llamas that shrug are just those over their limits. Each sends one sack along each of its
// ropes, to whoever is at the other end, and no other sack moves.
pub spec fn Wave.is_fair(self, corral: Corral, after: Sacks) -> Bool {
  are_the_overloaded(@shruggers, corral, @before)
    and after.loads.size == corral.herd.size
    and after.returned == @before.returned + sacks_sent_to(:cart, corral.ropes, @shruggers)
    and every llama in 0..corral.herd.size {
      shed = if @shruggers.has(llama) { rope_count(corral.ropes, llama) } else { 0 }
      caught = sacks_sent_to(:llama(llama), corral.ropes, @shruggers)
      after.loads[llama] == @before.loads[llama] - shed + caught
    }
}

// The list has each llama that's over its limit once, and nothing else.
spec fn are_the_overloaded(llamas: [Size], corral: Corral, sacks: Sacks) -> Bool {
  sacks.loads.size == corral.herd.size
    and (every llama in llamas { llama < corral.herd.size })
    and (every llama in 0..corral.herd.size {
      llamas.has(llama) == (sacks.loads[llama] > corral.herd[llama].limit)
    })
    and (every later in 0..llamas.size {
      every earlier in 0..later { llamas[earlier] < llamas[later] }
    })
}

spec fn sacks_sent_to(post: Post, ropes: [Rope], shruggers: [Size]) -> Int {
  shruggers.sum(shrugger => ropes_between(ropes, :llama(shrugger), post))
}

// However the sacks are shared out, none is taken from the cart or from a llama within its limit.
pub proof fn a_fair_wave_robs_nobody(corral: Corral, wave: Wave, after: Sacks) {
  require wave.is_fair(corral, after)
  claim after.returned >= wave.before.returned
  claim every at, llama in corral.herd {
    wave.before.loads[at] > llama.limit or after.loads[at] >= wave.before.loads[at]
  }
}

// Plays one wave, or returns none if no llama is over its limit.
fn Sacks.ripple(edit self, corral: Corral) -> Wave? {
  proved require @loads.size == corral.herd.size
  claim @loads.size == corral.herd.size and @handed_out == old @handed_out
  claim if result is some(wave) {
    wave.before == old self
      and wave.is_fair(corral, self)
      and unrest(corral, @loads) < unrest(corral, old @loads)
  } else {
    identical(self, old self) and @is_settled(corral)
  }

  shruggers = @overloaded(corral)
  if shruggers.is_empty() { return none }

  before = copy self
  for at, shrugger in shruggers {
    invariant @returned == before.returned + sacks_sent_to(:cart, corral.ropes, shruggers[..at])
    invariant every llama in 0..@loads.size {
      shed = if shruggers[..at].has(llama) { rope_count(corral.ropes, llama) } else { 0 }
      caught = sacks_sent_to(:llama(llama), corral.ropes, shruggers[..at])
      @loads[llama] == before.loads[llama] - shed + caught
    }

    proof one_more_shrugs(corral, shruggers, at)
    @shrug(corral, shrugger)
  }

  Wave { before, shruggers }
}

// What the next shrugger adds to a wave. It sends nothing to itself, since no rope is a loop.
proof fn one_more_shrugs(corral: Corral, shruggers: [Size], at: Size) {
  require at < shruggers.size

  spec next = Post.llama(shruggers[at])
  claim ropes_between(corral.ropes, next, next) == 0
  claim every llama in 0..corral.herd.size {
    sacks_sent_to(:llama(llama), corral.ropes, shruggers[..at + 1])
      == sacks_sent_to(:llama(llama), corral.ropes, shruggers[..at])
        + ropes_between(corral.ropes, next, :llama(llama))
  }
}

fn Sacks.overloaded(self, corral: Corral) -> List<Size> {
  proved require @loads.size == corral.herd.size
  claim are_the_overloaded(result, corral, self)

  var found = List<Size>()
  for llama, load in @loads {
    if load > corral.herd[llama].limit { found.push(llama) }
  }

  found
}

// This is the only code that takes a sack off a llama.
fn Sacks.shrug(edit self, corral: Corral, llama: Size) {
  proved require @loads.size == corral.herd.size and llama < @loads.size
  proved require @loads[llama] > corral.herd[llama].limit
  claim @loads.size == corral.herd.size and @handed_out == old @handed_out
  claim @loads[llama] == (old @loads)[llama] - rope_count(corral.ropes, llama)
  claim @returned == old @returned + ropes_between(corral.ropes, :llama(llama), :cart)
  claim every other in 0..@loads.size {
    other == llama
      or @loads[other]
        == (old @loads)[other] + ropes_between(corral.ropes, :llama(llama), :llama(other))
  }

  claim unrest(corral, @loads) < unrest(corral, old @loads)

  proof a_shrug_brings_relief(corral, llama)
  for at, rope in corral.ropes {
    invariant unrest(corral, @loads) == unrest(corral, old @loads) - relief(corral, llama, at)
    invariant @loads.sum() + @returned == @handed_out
    invariant @loads[llama] == (old @loads)[llama] - rope_count(corral.ropes[..at], llama)

    if not rope.is_tied_to(:llama(llama)) { continue }
    proof unrest_after_change(corral, @loads, llama, -1, @loads.size)
    @loads[llama] -= 1
    if rope.far_end(:llama(llama)) is :llama(neighbor) {
      proof unrest_after_change(corral, @loads, neighbor, 1, @loads.size)
      @loads[neighbor] += 1
    } else {
      @returned += 1
    }
  }
}
