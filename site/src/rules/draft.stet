// A corral that's being made. It may be unfinished, and faults.stet says in what way.
import ./corral { is_long_enough }
import ./game { Game }
import ./llama { Llama, Load, Spot }
import ./puzzle { Puzzle }
import ./ropes { Post, Rope }
import ./title { ShownTitle, Title, default_title, or_default }

pub type Limit = Load where it >= 1

// Those of the trail and of the wild herds. A link with any other name is refused, so none of these
// can ever be dropped.
const names: List<Text> = [
  "Dolly", "Paco", "Inca", "Mango", "Pisco", "Kuzco", "Luna", "Tito", "Nube", "Chaska", "Quinoa",
  "Rocco", "Suri", "Bruno", "Yapa", "Inti", "Mote", "Chicha", "Killa", "Oca", "Lucho", "Amaru",
  "Bolt", "Cusi", "Fuego", "Gordo", "Illa", "Kantu", "Misti", "Puka", "Rumi", "Sami", "Wayra",
]

pub type Draft {
  pub readonly title: Title,
  pub readonly cart: Spot,
  pub readonly herd: List<Llama>,
  pub readonly ropes: List<Rope>,
}
  claim is_a_herd(@cart, @herd)
  claim are_ropes_of(@cart, @herd, @ropes)

// There are two honeycombs, which interlock. One has a single spot at the gate and the other two,
// and a draft's is the one that its cart stands on.
fn share_a_field(one: Spot, other: Spot) -> Bool {
  (one.column + one.row) % 2 == (other.column + other.row) % 2
}

// Everyone has a spot of their own on the field, and each llama a name of its own and a limit.
fn is_a_herd(cart: Spot, herd: [Llama]) -> Bool {
  for at, llama in herd {
    if llama.limit < 1 or not names.has(llama.name) { return false }
    if llama.spot == cart or not share_a_field(llama.spot, cart) { return false }
    if herd[..at].any(other => other.spot == llama.spot or other.name == llama.name) {
      return false
    }
  }

  true
}

// No two ropes join the same posts. Only the cart moves, so only its ropes can fail to reach.
fn are_ropes_of(cart: Spot, herd: [Llama], ropes: [Rope]) -> Bool {
  for at, rope in ropes {
    if not rope.is_among(herd.size) or rope.one == rope.other { return false }
    if not rope.is_tied_to(:cart) and not is_long_enough(cart, herd, rope) { return false }
    if ropes[..at].any(earlier => earlier.joins(rope.one, rope.other)) { return false }
  }

  true
}

// Returns none unless the workshop could have made this.
pub fn Draft.new(title: Title, cart: Spot, herd: [Llama], ropes: [Rope]) -> Draft? {
  claim (result is not none) == (is_a_herd(cart, herd) and are_ropes_of(cart, herd, ropes))
  claim if result is some(made) {
    made.title == title and made.cart == cart and made.herd == herd and made.ropes == ropes
  }

  if not is_a_herd(cart, herd) or not are_ropes_of(cart, herd, ropes) { return none }
  Draft { title, cart, herd, ropes }
}

pub type Gate = one_spot | two_spots

pub fn Draft.empty(gate: Gate) -> Draft {
  cart = Spot { column: if gate == :one_spot { 6 } else { 5 }, row: 1 }
  Draft { title: default_title, cart, herd: [], ropes: [] }
}

pub fn Draft.copy_of(puzzle: Puzzle) -> Draft {
  claim result.title == puzzle.title and result.cart == puzzle.corral.cart
  claim result.herd == puzzle.corral.herd and result.ropes == puzzle.corral.ropes

  corral = puzzle.corral
  Draft(puzzle.title, corral.cart, corral.herd, corral.ropes)
    else panic("every puzzle fits a field")
}

// Every spot, from the gate onward.
pub fn Draft.field(self) -> List<Spot> {
  spots = List.filled_by(21, at => Spot { column: at / 3, row: at % 3 })
  spots.filter(spot => share_a_field(spot, @cart))
}

pub fn Draft.post_at(self, spot: Spot) -> Post? {
  if spot == @cart { return :cart }
  :llama(try @herd.find_where(llama => llama.spot == spot))
}

pub fn Draft.spot(self, post: Post) -> Spot? {
  if post is :llama(llama) { @herd.get(llama)?.spot } else { @cart }
}

pub fn Draft.is_free(self, spot: Spot) -> Bool {
  share_a_field(spot, @cart) and @post_at(spot) is none
}

pub fn Draft.shown_title(self) -> ShownTitle { or_default(@title) }

pub fn Draft.retitle(edit self, title: Title) { @title = title }

// The new llama comes last in the herd.
pub fn Draft.place_llama(edit self, spot: Spot) {
  require @is_free(spot)
  claim @herd.size == old @herd.size + 1 and @herd[..old @herd.size] == old @herd
  claim @herd[old @herd.size].spot == spot
  claim @title == old @title and @cart == old @cart and @ropes == old @ropes

  unused = names.first_where(name => @herd.all(llama => llama.name != name))
  name = unused else panic("there are more names than spots")
  @herd.push(Llama { name, spot, limit: 2 })
}

// Its ropes go with it, and every other rope still joins the same two.
pub fn Draft.remove_llama(edit self, gone: Size) {
  require gone < @herd.size
  claim @herd == (old @herd).without(gone) and @title == old @title and @cart == old @cart

  var herd = @herd, kept = List<Rope>()
  _ = herd.remove(gone)
  for at, rope in @ropes {
    invariant every later in 0..kept.size {
      every earlier in 0..later { not kept[earlier].joins(kept[later].one, kept[later].other) }
    }

    invariant every tied in kept {
      every next in at..@ropes.size {
        @ropes[next].is_tied_to(:llama(gone))
          or not tied.joins(
            renumbered(@ropes[next].one, gone),
            renumbered(@ropes[next].other, gone),
          )
      }
    }

    if rope.is_tied_to(:llama(gone)) { continue }
    kept.push(Rope { one: renumbered(rope.one, gone), other: renumbered(rope.other, gone) })
  }

  (@herd, @ropes) = (herd, kept)
}

fn renumbered(post: Post, gone: Size) -> Post {
  if post is :llama(llama) and llama > gone { :llama(llama - 1) } else { post }
}

// The cart keeps its ropes, whether or not they still reach.
pub fn Draft.move_cart(edit self, spot: Spot) {
  require @is_free(spot)
  claim @cart == spot and @title == old @title and @herd == old @herd and @ropes == old @ropes

  @cart = spot
}

pub type Roping = added | removed | not_neighbors

// Removes the rope between two posts if there is one, and otherwise adds one if they're neighbors.
pub fn Draft.toggle_rope(edit self, one: Post, other: Post) -> Roping {
  require one.is_among(@herd.size) and other.is_among(@herd.size)
  spec was_roped = any rope in old @ropes { rope.joins(one, other) }
  claim (result == :removed) == was_roped
  claim (result == :added)
    == (not was_roped and is_long_enough(old @cart, old @herd, Rope { one, other }))
  claim match result {
    :added => @ropes == old @ropes + [Rope { one, other }]
    :removed => any at, rope in old @ropes {
      rope.joins(one, other) and @ropes == (old @ropes).without(at)
    }
    :not_neighbors => @ropes == old @ropes
  }

  claim @title == old @title and @cart == old @cart and @herd == old @herd

  if @ropes.find_where(rope => rope.joins(one, other)) is some(at) {
    _ = @ropes.remove(at)
    return :removed
  }

  if not is_long_enough(@cart, @herd, Rope { one, other }) { return :not_neighbors }
  @ropes.push(Rope { one, other })
  :added
}

// Either load is lowered to fit the limit.
pub fn Draft.set_loads(edit self, at: Size, limit: Limit, starts_with: Load, wants: Load) {
  require at < @herd.size
  spec was = (old @herd)[at]
  claim @herd == (old @herd).with_item_at(at, Llama {
    ..was,
    limit,
    starts_with: min(starts_with, limit),
    wants: min(wants, limit),
  })

  claim @title == old @title and @cart == old @cart and @ropes == old @ropes

  @herd[at] = Llama {
    ..@herd[at],
    limit,
    starts_with: min(starts_with, limit),
    wants: min(wants, limit),
  }
}

// Each llama wants what it has in a trial of this draft. Nothing else changes, even if the trial's
// ropes have been retied.
pub fn Draft.want_loads_of(edit self, trial: Game) {
  require trial.corral.herd == @herd
  claim @herd.size == old @herd.size and every at, was in old @herd {
    @herd[at].wants == trial.sacks.loads[at] and Llama { ..@herd[at], wants: was.wants } == was
  }

  claim @title == old @title and @cart == old @cart and @ropes == old @ropes

  @herd = List.filled_by(@herd.size, at => Llama { ..@herd[at], wants: trial.sacks.loads[at] })
}
