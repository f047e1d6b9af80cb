// The llamas on the board, as buttons.
import ./pictures/llama_figure { LlamaFigure, mood_of }
import ./pictures/load_tag { LoadTag }
import ./playback
import ./remarks { describe }
import ./rules/llama { Llama }
import ./session
import ./stage { Point }

pub view Animal(at: Size, llama: Llama, place: Point) {
  live load = session.sacks.loads[at]
  live on_back = @load - playback.tossed_by(at)

  fn press() { session.add_sack(at) }

  <g
    class="post"
    class.at-gate={llama.is_at_gate()}
    transform={place.translation()}
    role="button"
    tabindex="0"
    aria-label={llama.name}
    aria-description={describe(session.attempt.corral, at, @load)}
    on.click={press()}
    on.keydown.enter={press()}
    on.keydown.space.prevent={press()}
  >
    <rect class="halo" x="-58" y="-104" width="116" height="186" rx="40"/>
    <g class.dancing={session.is_celebrating} style.animation-delay="{llama.spot.column * 90}ms">
      <LlamaFigure load={@on_back} wants={llama.wants} mood={mood_of(llama, @load)} look={at}/>
    </g>
    <LoadTag llama={llama} load={@on_back}/>
    if llama.is_at_gate() and not session.attempt.is_won() {
      <g class="plus" transform="translate(-70 6)">
        <circle r="16"/>
        <path d="M-7 0H7M0-7V7"/>
      </g>
    }
  </g>
}
