// Why every cascade ends. Each post has a pull, which grows so steeply toward the cart that the one
// sack a llama shrugs that way outweighs all that it shrugs elsewhere. So every shrug lessens the
// herd's unrest, which is how far its sacks fall short of the cart's pull.
part of sacks

// It's eight times as strong for each rope nearer the cart, and a llama has fewer ropes than that.
spec fn pull(ropes: [Rope], post: Post, steps: Int) -> Int {
  claim result >= 0

  if steps < 0 or not is_within(ropes, post, steps) { return 0 }
  1 + 8 * pull(ropes, post, steps - 1)
}

spec fn shortfall(corral: Corral, post: Post) -> Int {
  pull(corral.ropes, :cart, corral.herd.size) - pull(corral.ropes, post, corral.herd.size)
}

spec fn unrest(corral: Corral, loads: [Int]) -> Int { unrest_of_first(corral, loads, loads.size) }

spec fn unrest_of_first(corral: Corral, loads: [Int], count: Int) -> Int {
  if count <= 0 or count > loads.size or count > corral.herd.size { return 0 }
  unrest_of_first(corral, loads, count - 1)
    + loads[count - 1] * shortfall(corral, :llama(count - 1))
}

// How much the unrest falls when a llama shrugs along the first `count` ropes.
spec fn relief(corral: Corral, llama: Size, count: Int) -> Int {
  if count <= 0 or count > corral.ropes.size { return 0 }
  rope = corral.ropes[count - 1]
  earlier = relief(corral, llama, count - 1)
  if not rope.is_tied_to(:llama(llama)) { return earlier }
  earlier + shortfall(corral, :llama(llama)) - shortfall(corral, rope.far_end(:llama(llama)))
}

proof fn cart_pulls_most(ropes: [Rope], post: Post, steps: Int) {
  claim pull(ropes, post, steps) <= pull(ropes, :cart, steps)

  if steps >= 0 { cart_pulls_most(ropes, post, steps - 1) }
}

proof fn unrest_is_not_negative(corral: Corral, loads: [Int], count: Int) {
  require every load in loads { load >= 0 }
  claim unrest_of_first(corral, loads, count) >= 0

  if count <= 0 or count > loads.size or count > corral.herd.size { return }
  unrest_is_not_negative(corral, loads, count - 1)
  cart_pulls_most(corral.ropes, :llama(count - 1), corral.herd.size)
}

proof fn unrest_after_change(corral: Corral, loads: [Int], llama: Size, change: Int, count: Int) {
  require llama < loads.size and count <= loads.size and loads.size == corral.herd.size
  claim unrest_of_first(corral, loads.with_item_at(llama, loads[llama] + change), count)
    == unrest_of_first(corral, loads, count)
      + (if llama < count { change * shortfall(corral, :llama(llama)) } else { 0 })

  if count > 0 { unrest_after_change(corral, loads, llama, change, count - 1) }
}

spec fn leads_cartward(ropes: [Rope], rope: Rope, post: Post, steps: Int) -> Bool {
  rope.is_tied_to(post) and pull(ropes, rope.far_end(post), steps) > 8 * pull(ropes, post, steps)
}

proof fn some_rope_leads_cartward(ropes: [Rope], post: Post, steps: Int) {
  require post != :cart and is_within(ropes, post, steps)
  claim any rope in ropes { leads_cartward(ropes, rope, post, steps) }
  decreases steps + 1

  if is_within(ropes, post, steps - 1) { some_rope_leads_cartward(ropes, post, steps - 1) }
}

proof fn relief_so_far(corral: Corral, llama: Size, count: Int) {
  require 0 <= count <= corral.ropes.size

  spec own = pull(corral.ropes, :llama(llama), corral.herd.size)
  spec least = -rope_count(corral.ropes[..count], llama) * own
  claim relief(corral, llama, count) >= least
  claim every at in 0..count {
    if leads_cartward(corral.ropes, corral.ropes[at], :llama(llama), corral.herd.size) {
      relief(corral, llama, count) > least + 8 * own
    }
  }

  if count > 0 { relief_so_far(corral, llama, count - 1) }
}

proof fn a_shrug_brings_relief(corral: Corral, llama: Size) {
  require llama < corral.herd.size
  claim relief(corral, llama, corral.ropes.size) > 0

  some_rope_leads_cartward(corral.ropes, :llama(llama), corral.herd.size)
  relief_so_far(corral, llama, corral.ropes.size)
}
