part of corral

// A retying is allowed if it gives the ropes of a corral that exists, however that came about.
pub proof fn a_retying_to_a_corral_is_allowed(before: Corral, after: Corral, retying: Retying) {
  require after.is_retied_from(before, retying) and retying.to != retying.from
  claim before.allows(retying)

  tied = retied(before.ropes, retying) else return
  like_ropes_are_legal(after, tied)
}

proof fn like_ropes_are_legal(corral: Corral, ropes: [Rope]) {
  require are_alike(corral.ropes, ropes)
  claim is_legal(corral.cart, corral.herd, ropes)

  prove every llama in 0..corral.herd.size {
    has_path_to_cart(ropes, llama) and rope_count(ropes, llama) == rope_count(corral.ropes, llama)
  } by {
    like_ropes_reach_as_far(corral.ropes, ropes, :llama(llama), corral.herd.size)
  }
}
