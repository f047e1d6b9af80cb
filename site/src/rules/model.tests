// A plain model of the whole game, written from the rules in README.md. It reads a corral's fields
// but calls none of the real rules, so that one slip can't be in both.
import ./corral { Corral }
import ./ropes { Post }

// Posts are numbered as in the herd, and the cart comes last. Each has a pile of sacks. A rope has
// its lower number first, and the ropes are sorted.
pub data Model { ropes: List<(Int, Int)>, piles: List<Int> }

pub fn Model.new(corral: Corral) -> Model {
  ropes = corral.ropes.map(rope => pair(number_of(corral, rope.one), number_of(corral, rope.other)))
  Model { ropes: ropes.sorted(), piles: corral.herd.map(llama => Int(llama.starts_with)) + [0] }
}

pub fn number_of(corral: Corral, post: Post) -> Int {
  if post is :llama(llama) { llama } else { corral.herd.size }
}

fn pair(a: Int, b: Int) -> (Int, Int) { (min(a, b), max(a, b)) }

// There are no waves here. The llamas shrug one at a time, starting from the back of the herd.
pub fn Model.with_sack(self, corral: Corral, llama: Int) -> Model? {
  if corral.herd.get(llama)?.spot.column != 0 { return none }

  var piles = @piles
  piles[llama] += 1
  llamas = List.filled_by(corral.herd.size, at => at)
  while llamas.last_where(at => piles[at] > corral.herd[at].limit) is some(over) {
    for (a, b) in @ropes {
      if a != over and b != over { continue }
      piles[over] -= 1
      piles[if a == over { b } else { a }] += 1
    }
  }

  Model { ropes: @ropes, piles }
}

// The rope that joins `kept` to `from` is made to join it to `to`.
pub fn Model.with_retying(self, corral: Corral, kept: Int, from: Int, to: Int) -> Model? {
  if not are_neighbors(corral, kept, to) or @ropes.has(pair(kept, to)) { return none }

  ropes = @ropes.map(rope => if rope == pair(kept, from) { pair(kept, to) } else { rope })
  for at, llama in corral.herd {
    if ropes.count(((a, b)) => a == at or b == at) > llama.limit + 1 { return none }
  }

  if not is_all_one_piece(ropes, @piles.size) { return none }
  Model { ropes: ropes.sorted(), piles: @piles }
}

// A game is a list of steps, from its start to where it stands. This is the game after a retying
// that leads to `next`.
pub fn with_retying_counted(steps: [Model], next: Model) -> List<Model> {
  [.., earlier, last] = steps else return steps + [next]

  // The last move made a rope if it was a retying, and it's the same rope if that has now gone.
  if not last.ropes.any(rope => not earlier.ropes.has(rope) and not next.ropes.has(rope)) {
    return steps + [next]
  }

  first = earlier.ropes.first_where(rope => not next.ropes.has(rope))
  (a, b) = first else return steps[..steps.size - 1]
  (c, d) =
    next.ropes.first_where(rope => not earlier.ropes.has(rope)) else panic("it went somewhere")
  keeps_an_end = a == c or a == d or b == c or b == d
  if keeps_an_end { steps[..steps.size - 1] + [next] } else { steps + [next] }
}

fn are_neighbors(corral: Corral, a: Int, b: Int) -> Bool {
  one = corral.herd.get(a)?.spot else corral.cart
  other = corral.herd.get(b)?.spot else corral.cart
  (one.column - other.column).pow(2) + 3 * (one.row - other.row).pow(2) == 4
}

fn is_all_one_piece(ropes: [(Int, Int)], post_count: Size) -> Bool {
  var pieces = List.filled_by(post_count, at => at)
  for (a, b) in ropes {
    (joining, joined) = (pieces[a], pieces[b])
    pieces = pieces.map(piece => if piece == joining { joined } else { piece })
  }

  pieces.all(piece => piece == pieces[0])
}

pub fn Model.is_won(self, corral: Corral) -> Bool {
  @piles[..corral.herd.size] == corral.herd.map(llama => Int(llama.wants))
}

fn Model.after_any_move(self, corral: Corral) -> List<Model> {
  posts = List.filled_by(@piles.size, at => at)
  var found = posts.filter_map(post => @with_sack(corral, post))
  for (a, b) in @ropes {
    found.append(posts.filter_map(to => @with_retying(corral, a, b, to)))
    found.append(posts.filter_map(to => @with_retying(corral, b, a, to)))
  }

  found
}

// Every way that the herd can be loaded within `most_moves`, with the fewest moves that it takes.
// This tries every move there is, with none of the solver's short cuts.
pub fn Model.loads_in_reach(self, corral: Corral, most_moves: Int) -> Map<List<Int>, Int> {
  var fewest = Map<List<Int>, Int>(), seen = Set.of([self])
  var newest: List<Model> = [self]
  for moves in 0..=most_moves {
    for position in replace(edit newest, []) {
      _ = fewest.get_or_insert(position.piles[..corral.herd.size], moves)
      if moves == most_moves { continue }
      for next in position.after_any_move(corral) {
        if seen.add(next) { newest.push(next) }
      }
    }
  }

  fewest
}

pub fn Model.fewest_moves(self, corral: Corral, most_moves: Int) -> Int? {
  @loads_in_reach(corral, most_moves).get(corral.herd.map(llama => Int(llama.wants)))
}
