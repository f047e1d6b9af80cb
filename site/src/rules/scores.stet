// The player's best result at each corral of the trail.
import json { Json }
import ./game { Game, stars }
import ./puzzle { Puzzle }
import ./trail { trail }

// Corrals are known by their titles, so that adding one to the trail doesn't shift the scores.
pub data Scores { fewest_moves: Map<Text, Int> = Map() }
pub Scores is Json

data Entry { title: Text, moves: Int }

pub fn read_scores(text: Str) -> Scores {
  saved = json.try_decode<Scores>(text) else return believable(salvaged(text))
  believable(saved.fewest_moves.map((title, moves) => Entry { title, moves }))
}

// Damage to one score may leave a text that isn't JSON at all, so each is cut out and read alone.
// No title has a comma or a brace.
fn salvaged(text: Str) -> List<Entry> {
  pieces = text.replace(`{`, ",").replace(`}`, ",")
  pieces.split(',').list().filter_map(piece => read_entry(piece))
}

// Returns none unless the piece is a title and a whole number.
fn read_entry(piece: Str) -> Entry? {
  (title, some(score)) = piece.cut_last(':') else return none
  moves = try score.trim().to_float()
  if moves != moves.floor() { return none }

  // A number that's too large for an Int earns its one star all the same.
  Entry { title: try json.try_decode<Text>(title), moves: moves.to_int_clamped() }
}

fn believable(entries: [Entry]) -> Scores {
  // No score is below its corral's par, and none is made up.
  claim every puzzle in trail {
    if result.fewest_moves.get(puzzle.title) is some(best) { best >= puzzle.par }
  }

  claim every title, moves in result.fewest_moves {
    any entry in entries { entry.title == title and entry.moves == moves }
  }

  // Every other score stands, whatever the rest are.
  claim every entry in entries {
    (any puzzle in trail { puzzle.title == entry.title and entry.moves < puzzle.par })
      or (result.fewest_moves.get(entry.title) is some(best) and best <= entry.moves)
  }

  var scores = Scores {}
  for entry in entries {
    if trail.any(puzzle => puzzle.title == entry.title and entry.moves < puzzle.par) { continue }
    scores.keep_better(entry.title, entry.moves)
  }

  scores
}

fn Scores.keep_better(edit self, title: Str, moves: Int) {
  @fewest_moves[title] = min(moves, @fewest_moves.get(title) else moves)
}

pub fn Scores.record(edit self, title: Str, game: Game) {
  claim if game.is_won() {
    @fewest_moves.get(title) is some(best) and best <= game.moves
  } else {
    identical(self, old self)
  }

  // Every score was earned: it's this game's, or else the one that its corral had already.
  claim every other, best in @fewest_moves {
    (other == title and best == game.moves) or (old @fewest_moves).get(other) == best
  }

  // Playing again never spoils a score.
  claim every other, earlier in old @fewest_moves {
    @fewest_moves.get(other) is some(now) and now <= earlier
  }

  if not game.is_won() { return }
  @keep_better(title, game.moves)
}

// It's 0 for a corral that hasn't been loaded yet.
pub fn Scores.stars_for(self, puzzle: Puzzle) -> Int {
  claim if @fewest_moves.get(puzzle.title) is some(best) {
    result == stars(best, puzzle.par)
  } else {
    result == 0
  }

  moves = @fewest_moves.get(puzzle.title) else return 0
  stars(moves, puzzle.par)
}

pub fn Scores.first_unfinished(self) -> Size? {
  // A win counts, however few stars it earned.
  claim if result is some(at) { at < trail.size and not @fewest_moves.has(trail[at].title) }
  claim every at in 0..(result else trail.size) { @fewest_moves.has(trail[at].title) }

  trail.find_where(puzzle => @stars_for(puzzle) == 0)
}
