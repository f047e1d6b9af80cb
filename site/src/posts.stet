// The llamas and the cart on the board, as buttons.
import ./pictures/cart { Cart }
import ./pictures/llama_figure { LlamaFigure, mood_of }
import ./pictures/load_tag { LoadTag }
import ./playback
import ./remarks { describe }
import ./rules/llama { Llama }
import ./rules/ropes { Post }
import ./session
import ./stage { Point, Stage }

pub view LlamaButton(at: Size, llama: Llama, stage: Stage) {
  live load = session.sacks.loads[at]
  live on_back = @load - playback.tossed_by(at)
  live is_loadable = llama.is_at_gate() and session.held is none and not session.attempt.is_won()

  <PostButton
    post={:llama(at)}
    place={stage.llamas[at]}
    name={llama.name}
    description={describe(session.attempt.corral, at, @load)}
    is_loadable={@is_loadable}
  >
    <g class.dancing={session.is_celebrating} style.animation-delay="{llama.spot.column * 90}ms">
      <LlamaFigure load={@on_back} wants={llama.wants} mood={mood_of(llama, @load)} look={at}/>
    </g>
    // On a wide stage, a label has to fit between two knots.
    <LoadTag llama={llama} load={@on_back} is_narrow={not stage.is_tall}/>
    if @is_loadable {
      <g class="plus" transform="translate(-70 6)">
        <circle r="16"/>
        <path d="M-7 0H7M0-7V7"/>
      </g>
    }
  </PostButton>
}

pub view CartButton(stage: Stage) {
  returned = session.sacks.returned

  <PostButton post={:cart} place={stage.cart} name="The cart" description="Has {returned}.">
    // On a tall stage, the label goes below the knots that hang beside the wheel.
    <Cart returned={returned} label_y={if stage.is_tall { 98 } else { 78 }}/>
  </PostButton>
}

view PostButton(
  post: Post,
  place: Point,
  name: Str,
  description: Str,
  is_loadable: Bool = false,
  children: view(),
) {
  live is_welcoming = session.can_tie_to(post)
  live offer = if session.held is none {
    ""
  } else {
    "{name} {if @is_welcoming { "can" } else { "can't" }} take the knot. "
  }

  <Ringed
    is_cart={post == :cart}
    place={place}
    class.loadable={is_loadable}
    class.welcoming={@is_welcoming}
    class.suggested={session.remark.suggested_post() == post}
    class.troubled={session.remark.worries_about(post)}
    aria-label={name}
    aria-description={@offer + description}
    on.press={session.press(post)}
  >
    children()
  </Ringed>
}

// A button with a ring round it, which its classes color. `on.press` says whether a key pressed it.
pub view Ringed(is_cart: Bool, place: Point, on.press: Bool, children: view(), ...g) {
  (top, bottom) = if is_cart { (-70, 92) } else { (-110, 119) }

  <g
    class="post"
    transform={place.translation()}
    role="button"
    tabindex="0"
    on.click={on.press(false)}
    on.keydown.enter={if not event.repeat { on.press(true) }}
    on.keydown.space.prevent={if not event.repeat { on.press(true) }}
    ...
  >
    <rect class="halo" x="-76" y={top} width="152" height={bottom - top} rx="24"/>
    children()
  </g>
}
