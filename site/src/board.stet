// The corral, with everyone in it.
import ./curve { Curve }
import ./pictures/cart { Cart }
import ./pictures/herder { Herder }
import ./pictures/llama_figure { LlamaFigure, mood_of }
import ./pictures/load_tag { LoadTag }
import ./pictures/rope_line { RopeLine }
import ./pictures/scenery { Scenery }
import ./rules/game { Game }
import ./stage { Stage }

pub view Board(game: Game) {
  live stage = Stage(game.corral, false)

  <svg
    class="board"
    viewBox="0 0 {@stage.size.x} {@stage.size.y}"
    role="group"
    aria-label="The corral"
  >
    <Scenery stage={@stage}/>
    <g transform={@stage.herder.translation()}><Herder/></g>
    for at, rope in game.corral.ropes key at {
      <RopeLine curve={Curve(@stage.place(rope.one), @stage.place(rope.other))}/>
    }
    <g transform={@stage.cart.translation()}><Cart returned={game.sacks.returned}/></g>
    for at, llama in game.corral.herd key at {
      load = game.sacks.loads[at]
      <g transform={@stage.llamas[at].translation()}>
        <LlamaFigure load={load} wants={llama.wants} mood={mood_of(llama, load)} look={at}/>
        <LoadTag llama={llama} load={load}/>
      </g>
    }
  </svg>
}
