import ./ropes { Post }
import ./samples { fork }

test "the herder only reaches the llamas at the gate" {
  var game = Game(fork())
  expect game.add_sack(each(1, 2, 3, 4)) is none
  expect game.moves == 0 and game.sacks.handed_out == 0
}

test "the game is won when every load is exactly the one requested" {
  var game = Game(fork(wants: [1, 1, 1, 0]))
  for is_won in [false, false, true, false] {
    _ = game.add_sack(0)
    expect game.is_won() == is_won
  }
}

test "a retying costs a move, unless it's refused" {
  var game = Game(fork())
  expect game.retie(Retying { rope: 0, from: :llama(0), to: :cart }) is not none
  expect game.retie(Retying { rope: 1, from: :llama(0), to: :cart }) is none
  expect game.moves == 1
}

expect [5, 6, 8, 9].map(moves => stars(moves, 5)) == [3, 2, 2, 1]

type Index = Int where 0 <= it <= 3
type Step = sacks(Index) | retie(rope: Index, moves_one: Bool, to: Index?)

// A plain model, which settles one llama at a time, starting from the back of the herd.
fn settle_slowly(corral: Corral, edit piles: List<Int>) {
  posts = corral.posts()
  while [3, 2, 1, 0].first_where(at => piles[at] > corral.herd[at].limit) is some(over) {
    for at, post in posts {
      if corral.ropes.any(rope => rope.joins(posts[over], post)) {
        piles[over] -= 1
        piles[at] += 1
      }
    }
  }
}

test "any run of moves leaves the sacks where a plain model does" (steps: List<Step>) {
  var game = Game(fork(has: [2, 1, 1, 2]))
  var piles: List<Int> = [2, 1, 1, 2, 0]
  for step in steps {
    match step {
      :sacks(count) => for _ in 0..=count {
        _ = game.add_sack(0)
        piles[0] += 1
        settle_slowly(game.corral, edit piles)
      }
      :retie(rope, moves_one, to) => {
        ends = game.corral.ropes[rope]
        from = if moves_one { ends.one } else { ends.other }
        _ = game.retie(Retying { rope, from, to: to.map(llama => Post.llama(llama)) else :cart })
      }
    }

    expect game.sacks.loads + [game.sacks.returned] == piles
  }
}
