// What keeps a draft from being a corral that can be played.
import ./corral { Corral, is_long_enough, is_neatly_tied, rope_count }
import ./draft { Draft }
import ./ropes { Rope, has_path_to_cart, stranded }

// Each list has the llamas concerned.
pub data Faults {
  is_nobody_at_gate: Bool,
  stranded: List<Size>,
  too_far_from_cart: List<Size>,
  with_too_many_ropes: List<Size>,
}

pub fn Faults.concern(self, llama: Size) -> Bool {
  @stranded.has(llama) or @too_far_from_cart.has(llama) or @with_too_many_ropes.has(llama)
}

// A rope that doesn't reach still counts as a path, so that it's one fault and not two.
pub fn faults_of(draft: Draft) -> Faults {
  claim result.is_nobody_at_gate == every llama in draft.herd { llama.spot.column != 0 }
  claim every at, llama in draft.herd {
    is_roped_to_cart = any rope in draft.ropes { rope.joins(:llama(at), :cart) }
    result.stranded.has(at) != has_path_to_cart(draft.ropes, at)
      and result.too_far_from_cart.has(at)
        == (is_roped_to_cart and not llama.spot.is_beside(draft.cart))
      and result.with_too_many_ropes.has(at) == (rope_count(draft.ropes, at) > llama.limit + 1)
  }

  (herd, ropes) = (draft.herd, draft.ropes)
  everyone = List.filled_by(herd.size, at => Size(at))
  Faults {
    is_nobody_at_gate: not herd.any(llama => llama.is_at_gate()),
    stranded: stranded(ropes, herd.size),
    too_far_from_cart: everyone.filter(
      at => ropes.any(rope => rope.joins(:llama(at), :cart))
        and not herd[at].spot.is_beside(draft.cart)
    ),
    with_too_many_ropes: everyone.filter(at => rope_count(ropes, at) > herd[at].limit + 1),
  }
}

// Returns none if the draft has a fault.
pub fn corral_of(draft: Draft) -> Corral? {
  claim if result is some(sound) {
    sound.cart == draft.cart and sound.herd == draft.herd and sound.ropes == draft.ropes
  }

  if not draft.herd.any(llama => llama.is_at_gate()) { return none }
  Corral(draft.cart, draft.herd, draft.ropes)
}

// So the herder always has something to say against a draft that can't be tried, and never
// against one that can.
pub proof fn a_draft_is_sound_just_when_it_has_no_fault(draft: Draft) {
  spec faults = faults_of(draft)
  claim (corral_of(draft) is none)
    == (faults.is_nobody_at_gate or any llama in 0..draft.herd.size { faults.concern(llama) })

  prove every rope in draft.ropes {
    is_long_enough(draft.cart, draft.herd, rope)
      or (rope.far_end(:cart) is :llama(at)
        and at < draft.herd.size
        and faults.too_far_from_cart.has(at))
  } by {
    a_rope_that_falls_short_is_a_fault(draft, rope)
  }

  prove every at in 0..draft.herd.size {
    if faults.too_far_from_cart.has(at) {
      any rope in draft.ropes { not is_long_enough(draft.cart, draft.herd, rope) }
    }
  }

  prove is_neatly_tied(draft.cart, draft.herd, draft.ropes) == every at in 0..draft.herd.size {
    not faults.too_far_from_cart.has(at) and not faults.with_too_many_ropes.has(at)
  }
}

proof fn a_rope_that_falls_short_is_a_fault(draft: Draft, rope: Rope) {
  require draft.ropes.has(rope)
  claim rope.is_among(draft.herd.size)
  claim is_long_enough(draft.cart, draft.herd, rope)
    or (rope.far_end(:cart) is :llama(at)
      and at < draft.herd.size
      and rope.joins(:llama(at), :cart)
      and not draft.herd[at].spot.is_beside(draft.cart))
}
