// Checks of the wild herds, which wild.tests makes on some of them and slow/ on all.
import fnv
import ./model { Model }
import ./puzzle { Puzzle }
import ./wild { HerdNumber, wild_herd }

// All that makes a puzzle the same one, in a form that doesn't depend on how it's stored.
pub fn written_out(puzzle: Puzzle) -> List<Text> {
  (cart, herd) = (puzzle.corral.cart, puzzle.corral.herd)
  var lines: List<Text> = ["{puzzle.title}, par {puzzle.par}, cart at {cart.column},{cart.row}"]
  for llama in herd {
    loads = "limit {llama.limit}, has {llama.starts_with}, wants {llama.wants}"
    lines.push("{llama.name} at {llama.spot.column},{llama.spot.row}: {loads}")
  }

  names = herd.map(llama => llama.name) + ["cart"]
  lines + [Model(puzzle.corral).ropes.map(((a, b)) => "{names[a]}-{names[b]}").join(" ")]
}

// Expects each herd to be a fair puzzle, and returns a checksum of them all.
pub fn check_herds(numbers: [HerdNumber]) -> u32 {
  var lines = List<Text>()
  for number in numbers {
    puzzle = wild_herd(number)
    corral = puzzle.corral
    expect puzzle.par >= 5 and Model(corral).fewest_moves(corral, puzzle.par) == puzzle.par
    expect Set.of(corral.posts().map(post => corral.spot(post))).size == corral.herd.size + 1
    expect Set.of(corral.herd.map(llama => llama.name)).size == corral.herd.size
    lines.append(written_out(puzzle))
  }

  fnv.hash_32(lines.join("\n"))
}
