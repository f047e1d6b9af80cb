// Drafts that the tests share.
import random { Rng }
import ./draft { Draft }
import ./ropes { Post }
import ./trail { trail }

pub fn any_post(draft: Draft, edit rng: Rng) -> Post {
  at = rng.below(draft.herd.size + 1)
  if at < draft.herd.size { :llama(at) } else { :cart }
}

// An empty field or a corral of the trail, after a few changes of every kind.
pub fn any_draft(edit rng: Rng) -> Draft {
  var draft = match rng.below(4) {
    0 => Draft.empty(if rng.chance(0.5) { :one_spot } else { :two_spots })
    else => Draft.copy_of(trail[rng.below(trail.size)])
  }

  for _ in 0..rng.below(if draft.herd.is_empty() { 60 } else { 6 }) {
    free = rng.choice(draft.field().filter(spot => draft.is_free(spot)))
    (one, other) = (any_post(draft, edit rng), any_post(draft, edit rng))
    match rng.below(10) {
      0 | 1 => if free is some(spot) { draft.place_llama(spot) }
      2 => if free is some(spot) { draft.move_cart(spot) }
      3 => if one is :llama(at) { draft.remove_llama(at) }
      4 => if one is :llama(at) {
        draft.set_loads(at, 1 + rng.below(4), rng.below(5), rng.below(5))
      }
      else => _ = draft.toggle_rope(one, other)
    }
  }

  draft
}
