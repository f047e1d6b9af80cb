test "every corral's score reads back as it was saved, unless it's below par" {
  junk = each("", "oops")
  at_par = Scores { fewest_moves: Map.of(trail, puzzle => (puzzle.title, puzzle.par)) }
  expect read_scores(json.encode(at_par) + junk) == at_par
  expect read_scores(json.pretty(json.encode(at_par)) + junk) == at_par

  too_good = Scores { fewest_moves: Map.of(trail, puzzle => (puzzle.title, puzzle.par - 1)) }
  expect read_scores(json.encode(too_good) + junk) == Scores {}
}

test "no text in one score's place costs its neighbors theirs" (damage: Text) {
  scores =
    read_scores(`{"fewest_moves":{"Pass it on":3,"A new knot":` + damage + `,"Old grudges":5}}`)
  expect scores.fewest_moves.get("Pass it on") == 3 and scores.fewest_moves.get("Old grudges") == 5
}

test "a score for a corral that only a later version has is kept" {
  expect read_scores(`{"fewest_moves":{"Uphill":2}}`).fewest_moves.get("Uphill") == 2
}
