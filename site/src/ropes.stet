// Ropes, and what it means to have a rope path to the cart.

// Anything that a rope can be tied to. A llama is known by its position in the herd.
pub type Post = cart | llama(Size)

// A rope has no direction, so it doesn't matter which end is which.
pub data Rope { one: Post, other: Post }

// Whether this post is there, in a herd of this size.
pub fn Post.is_among(self, herd_size: Size) -> Bool {
  match self {
    :cart => true
    :llama(llama) => llama < herd_size
  }
}

pub fn Rope.is_among(self, herd_size: Size) -> Bool {
  @one.is_among(herd_size) and @other.is_among(herd_size)
}

pub fn Rope.is_tied_to(self, post: Post) -> Bool { @one == post or @other == post }

pub fn Rope.joins(self, a: Post, b: Post) -> Bool {
  (@one == a and @other == b) or (@one == b and @other == a)
}

// The end of the rope that's away from `post`.
pub fn Rope.far_end(self, post: Post) -> Post {
  if @one == post { @other } else { @one }
}

// Whether the cart can be reached from `post` along at most `steps` ropes.
pub spec fn is_within(ropes: [Rope], post: Post, steps: Int) -> Bool {
  if steps < 0 { return false }
  post == :cart or any rope in ropes {
    rope.is_tied_to(post) and is_within(ropes, rope.far_end(post), steps - 1)
  }
}

pub spec fn has_path_to_cart(ropes: [Rope], llama: Size) -> Bool {
  any steps: Size { is_within(ropes, :llama(llama), steps) }
}

// The llamas that have no rope path to the cart.
pub fn stranded(ropes: [Rope], herd_size: Size) -> List<Size> {
  proved require every rope in ropes { rope.is_among(herd_size) }
  claim every llama in result { llama < herd_size }
  claim every llama in 0..herd_size { result.has(llama) != has_path_to_cart(ropes, llama) }

  var is_found = List.filled(herd_size, false)
  while next_along(ropes, is_found) is some(llama) { is_found[llama] = true }

  var lost = List<Size>()
  for llama in 0..herd_size {
    if not is_found[llama] { lost.push(llama) }
  }

  lost
}

// A llama that hasn't been found yet, and is roped to the cart or to a llama that has.
fn next_along(ropes: [Rope], is_found: [Bool]) -> Size? {
  for rope in ropes {
    if is_reached(rope.one, is_found) == is_reached(rope.other, is_found) { continue }
    if rope.one is :llama(llama) and not is_found[llama] { return llama }
    if rope.other is :llama(llama) { return llama }
  }

  none
}

fn is_reached(post: Post, is_found: [Bool]) -> Bool {
  match post {
    :cart => true
    :llama(llama) => is_found[llama]
  }
}
