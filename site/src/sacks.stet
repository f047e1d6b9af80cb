// Where the sacks are, and how a llama that's over its limit shrugs them off.
import ./corral { Corral, rope_count }

pub type Sacks {
  pub readonly loads: List<Int>,
  pub readonly returned: Int,
  pub readonly handed_out: Int,
}
  // No sack is ever made or lost, even in the middle of a cascade.
  claim @loads.sum() + @returned == @handed_out
  claim @returned >= 0 and every load in @loads { load >= 0 }

// One round of a cascade, in which every llama that's over its limit shrugs once.
pub data Wave { before: Sacks, shruggers: List<Size> }

// The sacks that the llamas start with count as handed out.
pub fn Sacks.new(corral: Corral) -> Sacks {
  loads = corral.herd.map(llama => Int(llama.starts_with))
  Sacks { handed_out: loads.sum(), loads, returned: 0 }
}

pub spec fn Sacks.is_settled(self, corral: Corral) -> Bool {
  @loads.size == corral.herd.size
    and every llama in 0..@loads.size { @loads[llama] <= corral.herd[llama].limit }
}

// Gives a llama one sack, and returns the cascade that follows, which may be empty.
pub fn Sacks.hand_to(edit self, corral: Corral, llama: Size) -> List<Wave> {
  proved require @loads.size == corral.herd.size and llama < @loads.size
  claim @handed_out == old @handed_out + 1
  claim @is_settled(corral)

  @loads[llama] += 1
  @handed_out += 1

  var waves = List<Wave>()
  loop {
    shruggers = @overloaded(corral)
    if shruggers.is_empty() { return waves }
    waves.push(Wave { before: self, shruggers })
    for shrugger in shruggers { @shrug(corral, shrugger) }
  }
}

fn Sacks.overloaded(self, corral: Corral) -> List<Size> {
  var found = List<Size>()
  for llama, load in @loads {
    if load > corral.herd[llama].limit { found.push(llama) }
  }

  found
}

// This is the only code that takes a sack off a llama.
fn Sacks.shrug(edit self, corral: Corral, llama: Size) {
  proved require @loads.size == corral.herd.size and llama < @loads.size
  proved require @loads[llama] > corral.herd[llama].limit

  for rope in corral.ropes {
    if not rope.is_tied_to(:llama(llama)) { continue }
    @loads[llama] -= 1
    match rope.far_end(:llama(llama)) {
      :cart => @returned += 1
      :llama(neighbor) => @loads[neighbor] += 1
    }
  }
}
