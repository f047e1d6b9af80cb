// The corrals and drafts that the tests of the rules share.
import random { Rng }
import ./corral { Corral }
import ./draft { Draft }
import ./llama { Column, Llama, Load, Row, Spot, highest_limit }
import ./ropes { Post, Rope }
import ./trail { trail }

pub fn between(a: Size, b: Size) -> Rope { Rope { one: :llama(a), other: :llama(b) } }
pub fn to_cart(llama: Size) -> Rope { Rope { one: :llama(llama), other: :cart } }

pub fn llama_at(column: Column, row: Row, limit: Load, has: Load = 0, wants: Load = 0) -> Llama {
  Llama { name: "Llama", spot: Spot { column, row }, limit, starts_with: has, wants }
}

// Only llama 0 is at the gate. Llama 2 has a limit of 1, and the others 2.
//
//     1 - 3
//    /   /
//   0   cart
//    \
//     2
pub fn fork(has: [Load] = [0, 0, 0, 0], wants: [Load] = [0, 0, 0, 1]) -> Corral {
  herd: List<Llama> = [
    llama_at(0, 1, 2, has: has[0], wants: wants[0]),
    llama_at(1, 0, 2, has: has[1], wants: wants[1]),
    llama_at(1, 2, 1, has: has[2], wants: wants[2]),
    llama_at(3, 0, 2, has: has[3], wants: wants[3]),
  ]

  tied: List<Rope> = [between(0, 1), between(0, 2), between(1, 3), to_cart(3)]
  Corral(Spot { column: 2, row: 1 }, herd, tied) else panic("the fork is properly tied")
}

pub fn wanting(corral: Corral, loads: [Int]) -> Corral {
  herd = List.filled_by(loads.size, at => Llama { ..corral.herd[at], wants: loads[at] })
  Corral(corral.cart, herd, corral.ropes) else panic("the ropes haven't changed")
}

// A corral of any shape, with any limits and loads. One or two llamas are at the gate, and they may
// come anywhere in the herd.
pub fn any_corral(edit rng: Rng, most_llamas: Size) -> Corral {
  herd_size = rng.between(1, most_llamas)
  loop {
    var spots = any_spots(edit rng, herd_size + 1)
    rng.shuffle(edit spots)
    tied = any_ropes(edit rng, spots)
    var herd = List<Llama>()
    for at, spot in spots[..herd_size] {
      own_ropes = tied.count(rope => rope.is_tied_to(:llama(at)))
      limit: Load = (own_ropes + rng.between(-1, 1)).clamp(0, highest_limit)
      herd.push(llama_at(spot.column, spot.row, limit, has: rng.between(0, limit)))
    }

    if not herd.any(llama => llama.is_at_gate()) { continue }
    if Corral(spots[herd_size], herd, tied) is some(corral) { return corral }
  }
}

fn any_spots(edit rng: Rng, count: Int) -> List<Spot> {
  gate_rows: List<Row> = if rng.chance(0.5) { [1] } else { [0, 2] }
  var spots = gate_rows.map(row => Spot { column: 0, row })
  while spots.size < count {
    spot = Spot { column: rng.between(0, 6), row: rng.between(0, 2) }
    if not spots.has(spot) and spots.any(other => other.is_beside(spot)) { spots.push(spot) }
  }

  spots
}

// The last spot is the cart's.
fn any_ropes(edit rng: Rng, spots: [Spot]) -> List<Rope> {
  var tied = List<Rope>()
  for later, spot in spots {
    for earlier in 0..later {
      if not spot.is_beside(spots[earlier]) or rng.chance(0.35) { continue }
      rope = if later == spots.size - 1 { to_cart(earlier) } else { between(earlier, later) }
      tied.push(if rng.chance(0.5) { rope } else { Rope { one: rope.other, other: rope.one } })
    }
  }

  rng.shuffle(edit tied)
  tied
}

pub fn any_post(draft: Draft, edit rng: Rng) -> Post {
  at = rng.below(draft.herd.size + 1)
  if at < draft.herd.size { :llama(at) } else { :cart }
}

// An empty field or a corral of the trail, after a few changes of every kind.
pub fn any_draft(edit rng: Rng) -> Draft {
  var draft = match rng.below(4) {
    0 => Draft.empty(if rng.chance(0.5) { :one_spot } else { :two_spots })
    else => Draft.copy_of(trail[rng.below(trail.size)])
  }

  for _ in 0..rng.below(if draft.herd.is_empty() { 60 } else { 6 }) {
    free = rng.choice(draft.field().filter(spot => draft.is_free(spot)))
    (one, other) = (any_post(draft, edit rng), any_post(draft, edit rng))
    match rng.below(10) {
      0 | 1 => if free is some(spot) { draft.place_llama(spot) }
      2 => if free is some(spot) { draft.move_cart(spot) }
      3 => if one is :llama(at) { draft.remove_llama(at) }
      4 => if one is :llama(at) {
        draft.set_loads(at, 1 + rng.below(4), rng.below(5), rng.below(5))
      }
      else => _ = draft.toggle_rope(one, other)
    }
  }

  draft
}
