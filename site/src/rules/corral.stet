// The herd, the cart and the ropes between them, and the rule for retying a rope.
import json { Json }
import ./llama { Llama, Spot }
import ./ropes {
  Post, Rope, are_alike, has_path_to_cart, is_tethered, like_ropes_reach_as_far, stranded,
}

part lemmas/corral

pub type Corral {
  pub readonly cart: Spot,
  pub readonly herd: List<Llama>,
  pub readonly ropes: List<Rope>,
}
  // No animal is ever without a rope path to the cart.
  claim every llama in 0..@herd.size { has_path_to_cart(@ropes, llama) }
  claim is_tethered(@ropes, @herd.size)
  claim is_neatly_tied(@cart, @herd, @ropes)

// Untying a rope from one post, and tying that end to another.
pub data Retying { rope: Size, from: Post, to: Post }
pub Retying is Json

pub type Refusal =
  | no_such_knot
  | too_far
  | already_roped
  | strands(List<Size>)
  | too_many_ropes(Size)

// Each rope joins two neighbors, and no two join the same ones. A llama that's one sack over its
// limit has a sack for each of its ropes, so it can always shrug.
pub spec fn is_neatly_tied(cart: Spot, herd: [Llama], ropes: [Rope]) -> Bool {
  (every rope in ropes {
    rope.is_among(herd.size) and is_long_enough(cart, herd, rope)
  })
    and (every later in 0..ropes.size {
      every earlier in 0..later {
        not ropes[earlier].joins(ropes[later].one, ropes[later].other)
      }
    })
    and (every llama in 0..herd.size { rope_count(ropes, llama) <= herd[llama].limit + 1 })
}

spec fn is_legal(cart: Spot, herd: [Llama], ropes: [Rope]) -> Bool {
  is_neatly_tied(cart, herd, ropes)
    and every llama in 0..herd.size { has_path_to_cart(ropes, llama) }
}

pub fn Corral.new(cart: Spot, take herd: List<Llama>, take ropes: List<Rope>) -> Corral? {
  claim (result is not none) == is_legal(cart, herd, ropes)
  claim if result is some(made) {
    made.cart == cart and made.herd == herd and made.ropes == ropes
  }

  if first_fault(cart, herd, ropes) is not none { return none }
  Corral { cart, herd, ropes }
}

// The knot is there, and moving it leaves the ropes neatly tied and nobody stranded.
pub spec fn Corral.allows(self, retying: Retying) -> Bool {
  retied(@ropes, retying) is some(tied) and is_legal(@cart, @herd, tied)
}

// The knot that was named has moved to the post that was named, and nothing else has changed.
pub spec fn Corral.is_retied_from(self, before: Corral, retying: Retying) -> Bool {
  @herd == before.herd and @cart == before.cart and moves_one_end(before.ropes, @ropes, retying)
}

spec fn moves_one_end(before: [Rope], after: [Rope], retying: Retying) -> Bool {
  retying.rope < before.size and after.size == before.size and every at, was in before {
    if at == retying.rope {
      (was.one == retying.from and after[at].joins(was.other, retying.to))
        or (was.other == retying.from and after[at].joins(was.one, retying.to))
    } else {
      after[at] == was
    }
  }
}

// Whether this is a true reason to refuse the retying.
pub spec fn Corral.has_reason(self, retying: Retying, refusal: Refusal) -> Bool {
  tied = retied(@ropes, retying) else return refusal is :no_such_knot
  has_fault(@cart, @herd, tied, refusal)
}

spec fn has_fault(cart: Spot, herd: [Llama], ropes: [Rope], fault: Refusal) -> Bool {
  match fault {
    :no_such_knot => any rope in ropes { not rope.is_among(herd.size) }
    :too_far => any rope in ropes {
      rope.is_among(herd.size) and not is_long_enough(cart, herd, rope)
    }
    :already_roped => any later in 0..ropes.size {
      any earlier in 0..later { ropes[earlier].joins(ropes[later].one, ropes[later].other) }
    }
    :strands(lost) => not lost.is_empty() and every llama: Size {
      lost.has(llama) == (llama < herd.size and not has_path_to_cart(ropes, llama))
    }
    :too_many_ropes(llama) => llama < herd.size and rope_count(ropes, llama) > herd[llama].limit + 1
  }
}

// Returns the reason if the retying is refused.
pub fn Corral.retie(edit self, retying: Retying) -> Refusal? {
  claim (result is none) == (old self).allows(retying)
  claim if result is some(refusal) {
    identical(self, old self) and @has_reason(retying, refusal)
  } else {
    @is_retied_from(old self, retying)
  }

  tied = retied(@ropes, retying) else return :no_such_knot
  fault = first_fault(@cart, @herd, tied)
  if fault is none { @ropes = tied }
  fault
}

// Why the retying would be refused, if it would be.
pub fn Corral.refusal_of(self, retying: Retying) -> Refusal? {
  claim (result is none) == @allows(retying)
  claim if result is some(refusal) { @has_reason(retying, refusal) }

  tied = retied(@ropes, retying) else return :no_such_knot
  first_fault(@cart, @herd, tied)
}

// The ropes as they would be after a retying, whether or not it's allowed.
pub fn retied(ropes: [Rope], retying: Retying) -> List<Rope>? {
  claim (result is not none)
    == (retying.rope < ropes.size
      and ropes[retying.rope].is_tied_to(retying.from)
      and retying.to != retying.from)
  claim if result is some(after) { moves_one_end(ropes, after, retying) }

  rope = try ropes.get(retying.rope)
  if not rope.is_tied_to(retying.from) or retying.to == retying.from { return none }

  var tied: List<Rope> = ropes
  tied[retying.rope] = Rope { one: rope.far_end(retying.from), other: retying.to }
  tied
}

fn first_fault(cart: Spot, herd: [Llama], ropes: [Rope]) -> Refusal? {
  claim (result is none) == is_legal(cart, herd, ropes)
  claim if result is none { is_tethered(ropes, herd.size) }
  claim if result is some(fault) { has_fault(cart, herd, ropes, fault) }

  for at, rope in ropes {
    if not rope.is_among(herd.size) { return :no_such_knot }
    if not is_long_enough(cart, herd, rope) { return :too_far }
    if ropes[..at].any(earlier => earlier.joins(rope.one, rope.other)) { return :already_roped }
  }

  lost = stranded(ropes, herd.size)
  if not lost.is_empty() { return :strands(lost) }

  for llama in 0..herd.size {
    if rope_count(ropes, llama) > herd[llama].limit + 1 { return :too_many_ropes(llama) }
  }

  none
}

pub fn rope_count(ropes: [Rope], llama: Size) -> Int {
  ropes.count(rope => rope.is_tied_to(:llama(llama)))
}

// A rope for each pair of neighbors.
pub fn possible_ropes(cart: Spot, herd: [Llama]) -> List<Rope> {
  var pairs = List<Rope>()
  for llama in 0..herd.size {
    pairs.push(Rope { one: :llama(llama), other: :cart })
    for earlier in 0..llama {
      pairs.push(Rope { one: :llama(earlier), other: :llama(llama) })
    }
  }

  pairs.filter(rope => is_long_enough(cart, herd, rope))
}

pub fn is_long_enough(cart: Spot, herd: [Llama], rope: Rope) -> Bool {
  proved require rope.is_among(herd.size)
  claim never panics

  spot_of(cart, herd, rope.one).is_beside(spot_of(cart, herd, rope.other))
}

fn spot_of(cart: Spot, herd: [Llama], post: Post) -> Spot {
  match post {
    :cart => cart
    :llama(llama) => herd[llama].spot
  }
}

pub fn Corral.spot(self, post: Post) -> Spot {
  require post.is_among(@herd.size)
  claim never panics
  claim result == if post is :llama(llama) { @herd[llama].spot } else { @cart }

  spot_of(@cart, @herd, post)
}

// No rope is ever stretched past a neighbor, or tied to the same post at both ends.
pub proof fn ropes_join_neighbors(corral: Corral) {
  claim every rope in corral.ropes {
    rope.one != rope.other and corral.spot(rope.one).is_beside(corral.spot(rope.other))
  }
}

// `allows` shares these two checks with the code, so if one were too strict, both would refuse a
// fair retying.
pub proof fn a_rope_can_join_any_neighbors(corral: Corral, one: Post, other: Post) {
  require if one is :llama(llama) { llama < corral.herd.size }
  require if other is :llama(llama) { llama < corral.herd.size }
  require corral.spot(one).is_beside(corral.spot(other))

  spec rope = Rope { one, other }
  claim rope.is_among(corral.herd.size) and is_long_enough(corral.cart, corral.herd, rope)
}

// Every llama, and then the cart.
pub fn Corral.posts(self) -> List<Post> {
  List.filled_by(@herd.size, llama => Post.llama(llama)) + [Post.cart]
}

pub fn Corral.roped_to(self, llama: Size) -> List<Post> {
  own_ropes = @ropes.filter(rope => rope.is_tied_to(:llama(llama)))
  own_ropes.map(rope => rope.far_end(:llama(llama)))
}
