// The player's best result at each corral of the trail.
import json { Json }
import ./game { stars }
import ./puzzle { Puzzle }
import ./trail { trail }

// Corrals are known by their titles, so that adding one to the trail doesn't shift the scores.
pub data Scores { fewest_moves: Map<Text, Int> = Map() }
pub Scores is Json

pub fn Scores.record(edit self, title: Str, moves: Int) {
  claim @fewest_moves.get(title) is some(best) and best <= moves

  // Playing again never spoils a score.
  claim every other, earlier in old @fewest_moves {
    @fewest_moves.get(other) is some(now) and now <= earlier
  }

  @fewest_moves[title] = min(moves, @fewest_moves.get(title) else moves)
}

// It's 0 for a corral that hasn't been loaded yet.
pub fn Scores.stars_for(self, puzzle: Puzzle) -> Int {
  moves = @fewest_moves.get(puzzle.title) else return 0
  stars(moves, puzzle.par)
}

pub fn Scores.first_unfinished(self) -> Size? {
  trail.find_where(puzzle => @stars_for(puzzle) == 0)
}
