import random
import ./model { Model }
import ./puzzle { llama, roped }
import ./samples { any_corral, wanting }
import ./trail { trail }
import ./wild { HerdNumber, wild_herd }

fn par_of(corral: Corral) -> Int? {
  if judge(corral) is :solved(solution) { solution.par() } else { none }
}

test "each corral of the trail gets its own par" {
  puzzle = trail[each(0..trail.size)]
  expect par_of(puzzle.corral) == puzzle.par
}

test "a wild herd gets its own par" (number: HerdNumber) {
  puzzle = wild_herd(number)
  expect puzzle.corral.herd.size <= 6 and par_of(puzzle.corral) == puzzle.par
}

test "corral 1 can't leave both with one sack, and is already loaded with none" {
  expect judge(wanting(trail[0].corral, [1, 1])) is :no_way
  expect judge(wanting(trail[0].corral, [0, 0])) is :already_loaded
}

test "12 moves is a par, and 13 is no way" {
  (twelve, thirteen) = ([0, 1, 2, 2, 1, 2], [2, 0, 1, 1, 1, 2])
  corral = trail[8].corral
  in_reach = Model(corral).loads_in_reach(corral, 13)
  expect in_reach.get(twelve) == 12 and par_of(wanting(corral, twelve)) == 12
  expect in_reach.get(thirteen) == 13 and judge(wanting(corral, thirteen)) is :no_way
}

test "in any small corral, the verdict is what comes of trying every move" (seed: u32) {
  set_time_limit(120s)
  var rng = random.new(seed)
  corral = any_corral(edit rng, 5)
  in_reach = Model(corral).loads_in_reach(corral, 12)
  furthest = in_reach.keys()[in_reach.size - 1]
  at_random = corral.herd.map(member => rng.between(0, member.limit))
  for loads in rng.sample(in_reach.keys(), 2) + [furthest, at_random] {
    match judge(wanting(corral, loads)) {
      :solved(solution) => expect in_reach.get(loads) == solution.par()
      :already_loaded => expect in_reach.get(loads) == 0
      :no_way => expect not in_reach.has(loads)
      :too_tangled => panic("the herd is small")
    }
  }
}

test "in a large corral too, no win is shorter than par" (seed: u32) {
  set_time_limit(120s)
  var rng = random.new(seed)
  corral = any_corral(edit rng, 9)
  in_reach = Model(corral).loads_in_reach(corral, 3)
  for loads in rng.sample(in_reach.keys(), 3) + [in_reach.keys()[in_reach.size - 1]] {
    expect (par_of(wanting(corral, loads)) else 0) == in_reach.get(loads)
  }
}

// It takes over six million tries, which is the most that a search for hard herds of six found.
test "the herder never gives up on six llamas" {
  set_time_limit(120s)
  herd = [
    llama("A", (0, 1), limit: 2, has: 2, wants: 1),
    llama("B", (1, 0), limit: 4, has: 1, wants: 0),
    llama("C", (1, 2), limit: 4, has: 0, wants: 3),
    llama("D", (3, 0), limit: 4, has: 0, wants: 1),
    llama("E", (2, 1), limit: 4, has: 4, wants: 0),
    llama("F", (4, 1), limit: 2, has: 2, wants: 2),
  ]

  expect judge(roped(herd, cart: (3, 2), ropes: "B-D E-F C-cart D-F E-cart A-E C-E")) is :no_way
}

test "he gives up on corral 16 if nobody wants a sack" {
  set_time_limit(120s)
  expect judge(wanting(trail[15].corral, [0; 10])) is :too_tangled
}

// People have links to corrals like this one, which takes over 300,000 tries. If this fails, mend
// the code.
test "a large herd that got a par still gets it" {
  set_time_limit(120s)
  expect par_of(wanting(trail[15].corral, [3, 2, 2, 1, 1, 0, 3, 2, 2, 1])) == 7
}
