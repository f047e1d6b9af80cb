// The dialog that explains the game.
import icons { Icon }
import widgets/dialog
import widgets/shortcuts
import ./curve { Curve }
import ./keys
import ./pictures/cart { Cart }
import ./pictures/llama_figure { LlamaFigure, mood_of }
import ./pictures/load_tag { LoadTag }
import ./pictures/rope_line { KnotFigure, RopeLine }
import ./rules/game { leeway }
import ./rules/puzzle { llama }
import ./stage { Point }

const dolly = llama("Dolly", (0, 0), limit: 3, wants: 2)

pub view Help(on.close) {
  <dialog.Dialog class="help" aria-label="How to play" on.close={on.close()}>
    <header>
      <h2>"How to play"</h2>
      <button class="ghost icon" aria-label="Close" on.click={on.close()}>
        <Icon name={icons.x}/>
      </button>
    </header>
    <div class="lessons">
      <Lesson
        title="Load every llama"
        words="Each wants sacks just up to the mark on its tag. You can only hand them to the llamas at the gate."
      >
        <Dolly load={2}/>
      </Lesson>
      <Lesson
        title="Overdo it"
        words="The slots show a llama's limit. Go over, and it shrugs one sack along each of its ropes."
      >
        <Dolly load={4}/>
      </Lesson>
      <Lesson
        title="Retie the ropes"
        words="Drag a knot, or press it and then its new owner. Everyone needs a rope path to the cart."
      >
        <RopedCart/>
      </Lesson>
    </div>
    <p>
      "A rope only reaches a neighbor, and a llama can have at most one more rope than its limit. "
      "Each sack and each retying is a move. Retying the rope that you've just retied is a free "
      "correction, so long as it's left with one of the two ends that it had before. "
      "Par is the fewest moves possible, and earns three stars. Up to {leeway} more earns two."
    </p>
    <details>
      <summary>"Keyboard"</summary>
      <p>"Tab goes to each llama and knot, and Enter presses it."</p>
      <p>"In the workshop, Enter on a llama goes to its settings, and Escape comes back."</p>
      <shortcuts.Sheet commands={keys.commands}/>
    </details>
  </dialog.Dialog>
}

view Lesson(title: Str, words: Str, children: view()) {
  <div class="lesson">
    <svg viewBox="-90 -116 180 226" aria-hidden="true">children()</svg>
    <div><h3>{title}</h3><p>{words}</p></div>
  </div>
}

view Dolly(load: Int) {
  <LlamaFigure load={load} wants={dolly.wants} mood={mood_of(dolly, load)} look={0}/>
  <LoadTag llama={dolly} load={load}/>
}

view RopedCart() {
  rope = Curve.loose(Point {}, Point { x: -220.0, y: -150.0 })

  <g transform="translate(28 0)">
    <RopeLine curve={rope}/>
    <g transform={rope.knot().translation()}><KnotFigure/></g>
    <Cart returned={3}/>
  </g>
}
