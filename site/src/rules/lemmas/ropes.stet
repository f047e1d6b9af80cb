part of ropes

pub proof fn is_within_more(ropes: [Rope], post: Post, steps: Int, more: Int) {
  about is_within(ropes, post, steps), is_within(ropes, post, more)
  claim if is_within(ropes, post, steps) and steps <= more { is_within(ropes, post, more) }

  if steps < 0 { return }
  prove every rope in ropes {
    if is_within(ropes, rope.far_end(post), steps - 1) and steps <= more {
      is_within(ropes, rope.far_end(post), more - 1)
    }
  } by {
    is_within_more(ropes, rope.far_end(post), steps - 1, more - 1)
  }
}

// Once no rope leads from a llama that was found to one that wasn't, no path does either.
proof fn none_is_missed(ropes: [Rope], is_found: [Bool]) {
  require every rope in ropes {
    rope.is_among(is_found.size)
      and is_reached(rope.one, is_found) == is_reached(rope.other, is_found)
  }

  claim every llama in 0..is_found.size {
    if has_path_to_cart(ropes, llama) { is_found[llama] }
  }

  prove every steps: Size {
    every llama in 0..is_found.size {
      if is_within(ropes, :llama(llama), steps) { is_found[llama] }
    }
  } by {
    none_is_missed_within(ropes, is_found, steps)
  }
}

proof fn none_is_missed_within(ropes: [Rope], is_found: [Bool], steps: Int) {
  require every rope in ropes {
    rope.is_among(is_found.size)
      and is_reached(rope.one, is_found) == is_reached(rope.other, is_found)
  }

  claim every llama in 0..is_found.size {
    if is_within(ropes, :llama(llama), steps) { is_found[llama] }
  }

  if steps >= 0 { none_is_missed_within(ropes, is_found, steps - 1) }
}

// The same ropes in the same order, though any may have its ends the other way round.
pub spec fn are_alike(ropes: [Rope], others: [Rope]) -> Bool {
  ropes.size == others.size and every at, rope in ropes { others[at].joins(rope.one, rope.other) }
}

pub proof fn like_ropes_reach_as_far(ropes: [Rope], others: [Rope], post: Post, steps: Int) {
  require are_alike(ropes, others)
  claim if is_within(ropes, post, steps) { is_within(others, post, steps) }

  if steps < 0 { return }
  prove every at, rope in ropes {
    if rope.is_tied_to(post) and is_within(ropes, rope.far_end(post), steps - 1) {
      others[at].is_tied_to(post) and is_within(others, others[at].far_end(post), steps - 1)
    }
  } by {
    like_ropes_reach_as_far(ropes, others, rope.far_end(post), steps - 1)
  }
}
