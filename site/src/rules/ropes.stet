// Ropes, and what it means to have a rope path to the cart.
import json { Json }

part lemmas/ropes

// Anything that a rope can be tied to. A llama is known by its position in the herd.
pub type Post = cart | llama(Size)
pub Post is Json

// A rope has no direction, so it doesn't matter which end is which.
pub data Rope { one: Post, other: Post }

// One end of one of a corral's ropes.
pub data Knot { rope: Size, post: Post }

// Whether this post is there, in a herd of this size.
pub fn Post.is_among(self, herd_size: Size) -> Bool {
  match self {
    :cart => true
    :llama(llama) => llama < herd_size
  }
}

pub fn Rope.is_among(self, herd_size: Size) -> Bool {
  @one.is_among(herd_size) and @other.is_among(herd_size)
}

pub fn Rope.is_tied_to(self, post: Post) -> Bool { @one == post or @other == post }

pub fn Rope.joins(self, a: Post, b: Post) -> Bool {
  (@one == a and @other == b) or (@one == b and @other == a)
}

// The end of the rope that's away from `post`.
pub fn Rope.far_end(self, post: Post) -> Post {
  if @one == post { @other } else { @one }
}

// The other claims use these three methods, as the code does, so a slip in one could fool both.
pub proof fn a_rope_has_two_ends(one: Post, other: Post, a: Post, b: Post) {
  spec rope = Rope { one, other }
  claim rope.is_tied_to(a) == [one, other].has(a)
  claim rope.far_end(one) == other and rope.far_end(other) == one
  claim rope.joins(a, b) == (rope.is_tied_to(a) and rope.far_end(a) == b)
}

pub spec fn ropes_between(ropes: [Rope], a: Post, b: Post) -> Int {
  ropes.count(rope => rope.joins(a, b))
}

// Whether the cart can be reached from `post` along at most `steps` ropes.
pub spec fn is_within(ropes: [Rope], post: Post, steps: Int) -> Bool {
  if steps < 0 { return false }
  post == :cart or any rope in ropes {
    rope.is_tied_to(post) and is_within(ropes, rope.far_end(post), steps - 1)
  }
}

pub spec fn has_path_to_cart(ropes: [Rope], llama: Size) -> Bool {
  any steps: Size { is_within(ropes, :llama(llama), steps) }
}

// Every llama has a path, and none needs more ropes than there are llamas.
pub spec fn is_tethered(ropes: [Rope], herd_size: Size) -> Bool {
  every llama in 0..herd_size { is_within(ropes, :llama(llama), herd_size) }
}

// The llamas that have no rope path to the cart.
pub fn stranded(ropes: [Rope], herd_size: Size) -> List<Size> {
  proved require every rope in ropes { rope.is_among(herd_size) }
  claim every llama in result { llama < herd_size }
  claim every llama in 0..herd_size { result.has(llama) != has_path_to_cart(ropes, llama) }
  claim if result.is_empty() { is_tethered(ropes, herd_size) }
  claim terminates

  var is_found = List.filled(herd_size, false)
  while next_along(ropes, is_found) is some(llama) {
    invariant every at in 0..herd_size {
      if is_found[at] { is_within(ropes, :llama(at), is_found.count(found => found)) }
    }

    decreases herd_size - is_found.count(found => found)

    is_found[llama] = true
  }

  proof none_is_missed(ropes, is_found)
  var lost = List<Size>()
  for llama in 0..herd_size {
    invariant every at in 0..herd_size { lost.has(at) == (at < llama and not is_found[at]) }

    if not is_found[llama] { lost.push(llama) }
  }

  lost
}

// A llama that hasn't been found yet, and is roped to the cart or to a llama that has.
fn next_along(ropes: [Rope], is_found: [Bool]) -> Size? {
  proved require every rope in ropes { rope.is_among(is_found.size) }
  claim if result is some(next) {
    next < is_found.size and not is_found[next] and any rope in ropes {
      rope.is_tied_to(:llama(next)) and is_reached(rope.far_end(:llama(next)), is_found)
    }
  } else {
    every rope in ropes {
      is_reached(rope.one, is_found) == is_reached(rope.other, is_found)
    }
  }

  for rope in ropes {
    if is_reached(rope.one, is_found) == is_reached(rope.other, is_found) { continue }
    if rope.one is :llama(llama) and not is_found[llama] { return llama }
    if rope.other is :llama(llama) { return llama }
  }

  none
}

fn is_reached(post: Post, is_found: [Bool]) -> Bool {
  match post {
    :cart => true
    :llama(llama) => is_found[llama]
  }
}
