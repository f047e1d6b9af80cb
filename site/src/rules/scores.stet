// The player's best result at each corral of the trail.
import json { Json }
import ./game { Game, stars }
import ./puzzle { Puzzle }
import ./trail { trail }

// Corrals are known by their titles, so that adding one to the trail doesn't shift the scores.
pub data Scores { fewest_moves: Map<Text, Int> = Map() }
pub Scores is Json

pub fn Scores.record(edit self, title: Str, game: Game) {
  claim if game.is_won() {
    @fewest_moves.get(title) is some(best) and best <= game.moves
  } else {
    identical(self, old self)
  }

  // Every score was earned: it's this game's, or else the one that its corral had already.
  claim every other, best in @fewest_moves {
    (other == title and best == game.moves) or (old @fewest_moves).get(other) == best
  }

  // Playing again never spoils a score.
  claim every other, earlier in old @fewest_moves {
    @fewest_moves.get(other) is some(now) and now <= earlier
  }

  if not game.is_won() { return }
  @fewest_moves[title] = min(game.moves, @fewest_moves.get(title) else game.moves)
}

// It's 0 for a corral that hasn't been loaded yet.
pub fn Scores.stars_for(self, puzzle: Puzzle) -> Int {
  claim if @fewest_moves.get(puzzle.title) is some(best) {
    result == stars(best, puzzle.par)
  } else {
    result == 0
  }

  moves = @fewest_moves.get(puzzle.title) else return 0
  stars(moves, puzzle.par)
}

pub fn Scores.first_unfinished(self) -> Size? {
  // A win counts, however few stars it earned.
  claim if result is some(at) { at < trail.size and not @fewest_moves.has(trail[at].title) }
  claim every at in 0..(result else trail.size) { @fewest_moves.has(trail[at].title) }

  trail.find_where(puzzle => @stars_for(puzzle) == 0)
}
