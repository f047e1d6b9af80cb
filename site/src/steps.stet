// The steps that change a game: how each is saved, and what's said of it.
import ./remarks { Remark, listed, name_of }
import ./rules/corral { Corral }
import ./rules/game { Game }
import ./rules/ropes { Post }
import ./rules/sacks { Wave }

pub type Step =
  | sack(llama: Size, waves: List<Wave>)
  | retying(to: Post)
  | correction(to: Post)
  | rope_put_back
  | undo
  | start_over

// Every step is saved, unless that would write over another wild herd's game, or another made
// corral's. Only a step that makes a move or changes one may do that.
pub fn Step.may_displace_another_game(self) -> Bool {
  match self {
    :sack(_, _) | :retying(_) | :correction(_) => true
    :rope_put_back | :undo | :start_over => false
  }
}

pub fn Step.remark(self) -> Remark {
  if self is :correction(_) | :rope_put_back { :corrected } else { :advice }
}

// What a screen reader is told, given the game after the step. It only speaks when the text
// changes, so the number tells two like moves apart.
pub fn Step.news(self, game: Game) -> Text {
  count = "Now at {game.moves.with_noun("move", "moves")}."
  match self {
    :sack(llama, waves) => "Move {game.moves}. {cascade_report(game.corral, llama, waves)}"
    :retying(to) => "Move {game.moves}. {rope_report(game.corral, to)}"
    :correction(to) => "No charge for the correction. {rope_report(game.corral, to)} {count}"
    :rope_put_back => "No charge for the correction. The rope is back where it was. {count}"
    :undo => "Undone. {count}"
    :start_over => "Started over. {count}"
  }
}

fn rope_report(corral: Corral, to: Post) -> Text {
  "The rope is now tied to {name_of(corral.herd, to)}."
}

// What came of one sack, for someone who can't see the picture.
fn cascade_report(corral: Corral, llama: Size, waves: [Wave]) -> Text {
  given = "{corral.herd[llama].name} got a sack."
  var names = List<Text>()
  for shrugger in waves.flat_map(wave => wave.shruggers) {
    if not names.has(corral.herd[shrugger].name) { names.push(corral.herd[shrugger].name) }
  }

  if names.is_empty() { given } else { "{given} {listed(names)} shrugged." }
}
