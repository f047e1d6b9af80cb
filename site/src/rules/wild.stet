// Wild herds, which are made up from a number. The same number always gives the same puzzle, so
// this only draws by `below` and `sample`, whose results Stet promises to keep between releases.
import random { Rng }
import ./corral { Corral, possible_ropes }
import ./game { Game }
import ./layouts { Layouts }
import ./llama { Llama, Load, Spot }
import ./puzzle { Puzzle }
import ./solver { shortest_route }

pub const herd_count = 99_999
pub type HerdNumber = Int where 1 <= it <= herd_count

const lowest_par = 5

const names: List<Text> = [
  "Amaru", "Bolt", "Cusi", "Fuego", "Gordo", "Illa", "Kantu", "Misti", "Puka", "Rumi", "Sami",
  "Wayra",
]

pub fn wild_herd(number: HerdNumber) -> Puzzle {
  var rng = random.new(number)
  loop {
    if attempt_puzzle(edit rng) is some(puzzle) { return puzzle }
  }
}

// The llamas ask for whatever some random play leaves them with, so there's always a way to win.
fn attempt_puzzle(edit rng: Rng) -> Puzzle? {
  start = try random_corral(edit rng)
  var played = Game(start)
  for _ in 0..2 { retie_and_set_off(edit played, edit rng) }

  herd =
    List.filled_by(start.herd.size, at => Llama { ..start.herd[at], wants: played.sacks.loads[at] })
  corral = try Corral(start.cart, herd, start.ropes)
  if Game(corral).is_won() or herd.any(llama => llama.wants == 0) { return none }

  par = (try shortest_route(Game(corral), played.moves)).length
  if par < lowest_par { return none }
  advice = "Nobody has ever loaded this lot, but I reckon that it can be done in {par} moves."
  Puzzle { title: "{herd[0].name}'s gang", advice, par, corral }
}

fn retie_and_set_off(edit game: Game, edit rng: Rng) {
  var layouts = Layouts(game.corral)
  retyings = layouts.retyings(0)
  if not retyings.is_empty() {
    (retying, _) = retyings[rng.below(retyings.size)]
    _ = game.retie(retying)
  }

  // The llamas at the gate come first in the herd.
  llama = rng.below(game.corral.herd.count(member => member.is_at_gate()))
  while game.add_sack(llama) is some(waves) {
    if not waves.is_empty() { return }
  }
}

// Returns none if the ropes that it picked break a rule.
fn random_corral(edit rng: Rng) -> Corral? {
  var spots = random_spots(edit rng)
  cart = spots.remove(2 + rng.below(spots.size - 2))
  chosen_names = rng.sample(names, spots.size)
  var herd = List<Llama>()
  for at, spot in spots {
    limit: Load = 2 + rng.below(2)
    herd.push(Llama { name: chosen_names[at], spot, limit, starts_with: limit - rng.below(3) })
  }

  Corral(cart, herd, rng.sample(possible_ropes(cart, herd), herd.size + rng.below(2)))
}

// Six or seven neighboring spots, with those nearest the gate first.
fn random_spots(edit rng: Rng) -> List<Spot> {
  count = 6 + rng.below(2)
  var spots: List<Spot> = [Spot { column: 0, row: rng.below(3) }]
  while spots.size < count {
    spot = Spot { column: rng.below(5), row: rng.below(3) }
    if not spots.has(spot) and spots.any(other => other.is_beside(spot)) { spots.push(spot) }
  }

  spots.sorted_by(spot => (spot.column, spot.row))
}
