import ./samples { between, fork, llama_at, to_cart }

// What the fork says to one retying. A refusal has to leave it as it was.
fn refusal(rope: Size, from: Post, to: Post) -> Refusal? {
  var corral = fork()
  answer = corral.retie(Retying { rope, from, to })
  expect (corral == fork()) == (answer is not none)
  answer
}

test "a retying moves one end of one rope" {
  var corral = fork()
  expect corral.retie(Retying { rope: 1, from: :llama(0), to: :cart }) is none
  expect corral.ropes == [between(0, 1), to_cart(2), between(1, 3), to_cart(3)]
}

test "a retying that cuts llamas off from the cart is refused, and names them" {
  expect refusal(1, :llama(2), :cart) == Refusal.strands([2])
  expect refusal(0, :llama(0), :cart) == Refusal.strands([0, 2])
}

test "a rope only reaches a neighbor" {
  expect refusal(0, :llama(1), :llama(3)) == Refusal.too_far
  expect refusal(1, :llama(0), :llama(1)) == Refusal.too_far
  expect refusal(0, :llama(1), :llama(0)) == Refusal.too_far
}

test "two posts share one rope at most" {
  expect refusal(0, :llama(0), :llama(3)) == Refusal.already_roped
}

test "a knot has to be there, and has to move" {
  expect refusal(9, :llama(0), :cart) == Refusal.no_such_knot
  expect refusal(0, :llama(3), :cart) == Refusal.no_such_knot
  expect refusal(0, :llama(0), :llama(4)) == Refusal.no_such_knot
  expect refusal(0, :llama(0), :llama(0)) == Refusal.no_such_knot
}

test "a llama takes no more ropes than it could shrug sacks along" {
  herd: List<Llama> = [llama_at(0, 1, 1), llama_at(1, 0, 2), llama_at(1, 2, 2)]
  tied: List<Rope> = [between(0, 1), between(0, 2), to_cart(1)]
  var corral = Corral(Spot { column: 2, row: 1 }, herd, tied) else panic("it's properly tied")
  expect corral.retie(Retying { rope: 2, from: :llama(1), to: :llama(0) })
    == Refusal.too_many_ropes(0)
}

test "a corral can't be made with a stranded llama" {
  expect Corral(Spot { column: 2, row: 1 }, [llama_at(0, 1, 1)], []) is none
}
