import ./rules/corral { Retying }
import ./rules/hints { hint_for }
import ./rules/layouts { Layouts }
import ./rules/progress { Progress, resume }
import ./rules/solver { search, shortest_route }
import ./rules/wild { HerdNumber, wild_herd }

fn solver_finds_par(progress: Progress, par: Int) -> Bool {
  shortest_route(progress.played.game, par - progress.played.game.moves) is not none
}

// Each game here is a shortest way to win, up to a retying that goes astray and can be corrected.
test "while a correction can reach par, a hint says nothing but a way to it" (number: HerdNumber) {
  puzzle = wild_herd(number)
  (start, par) = (puzzle.corral, puzzle.par)
  :shortest(route) = search(resume(start, []).played.game, par, none) else panic("it has a par")
  for at, move in route {
    :retie(right) = move else continue
    var layouts = Layouts(resume(start, route[..at]).played.game.corral)
    for (astray, _) in layouts.retyings(0) {
      if astray.rope != right.rope or astray.from != right.from or astray == right { continue }
      var progress = resume(start, route[..at] + [:retie(astray)]), corrected = copy progress
      expect corrected.retie(Retying { ..right, from: astray.to }) == :corrected
      expect solver_finds_par(corrected, par)

      hint = hint_for(copy progress, par)
      words = Remark.hint(hint).words("", progress.played.game.corral)
      if solver_finds_par(progress, par) {
        expect words.starts_with("I'd ") and words.count(".") == 1
      } else {
        expect words == "For par, Undo 1 move, and ask me again."
        expect progress.undo() and solver_finds_par(progress, par)
      }
    }
  }
}
