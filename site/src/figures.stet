// How a llama and the cart are drawn and pressed, on the game's board and the workshop's field.
import ./pictures/cart { Cart }
import ./pictures/llama_figure { LlamaFigure, mood_of }
import ./pictures/load_tag { LoadTag }
import ./rules/llama { Llama }
import ./stage { Point }

// Sacks that it has just tossed still count in its load, and so in its mood, but aren't drawn.
pub view TaggedLlama(
  llama: Llama,
  at: Size,
  load: Int,
  tossed: Int = 0,
  is_dancing: Bool = false,
  is_stage_tall: Bool,
) {
  on_back = load - tossed

  <g class.dancing={is_dancing} style.animation-delay="{llama.spot.column * 90}ms">
    <LlamaFigure load={on_back} wants={llama.wants} mood={mood_of(llama, load)} look={at}/>
  </g>

  // On a wide stage, a label has to fit between two knots.
  <LoadTag llama={llama} load={on_back} is_narrow={not is_stage_tall}/>
}

pub view LabeledCart(returned: Int, is_stage_tall: Bool) {
  // On a tall stage, the label goes below the knots that hang beside the wheel.
  <Cart returned={returned} label_y={if is_stage_tall { 98 } else { 78 }}/>
}

pub type PressedBy = click | keyboard

// A button with a ring round it, which its classes color.
pub view Ringed(is_cart: Bool, place: Point, on.press: PressedBy, children: view(), ...g) {
  (top, bottom) = if is_cart { (-70, 92) } else { (-110, 119) }

  <g
    class="post"
    transform={place.translation()}
    role="button"
    tabindex="0"
    on.click={on.press(:click)}
    on.keydown.enter={if not event.repeat { on.press(:keyboard) }}
    on.keydown.space.prevent={if not event.repeat { on.press(:keyboard) }}
    ...
  >
    <rect class="halo" x="-76" y={top} width="152" height={bottom - top} rx="24"/>
    children()
  </g>
}
