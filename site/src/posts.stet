// The llamas and the cart on the board, as buttons.
import ./figures { LabeledCart, Ringed, TaggedLlama }
import ./playback
import ./remarks { describe }
import ./rules/llama { Llama }
import ./rules/ropes { Post }
import ./session
import ./stage { Point, Stage }

pub view LlamaButton(at: Size, llama: Llama, stage: Stage) {
  live load = session.sacks.loads[at]
  live tossed = playback.tossed_by(at)
  live is_loadable = llama.is_at_gate() and session.held is none and not session.attempt.is_won()

  <PostButton
    post={:llama(at)}
    place={stage.llamas[at]}
    name={llama.name}
    description={describe(session.attempt.corral, at, @load)}
    is_loadable={@is_loadable}
  >
    <TaggedLlama
      llama={llama}
      at={at}
      load={@load}
      tossed={@tossed}
      is_dancing={session.is_celebrating}
      is_stage_tall={stage.is_tall}
    />
    if @is_loadable {
      <g class="plus" transform="translate(-70 6)">
        <circle r="16"/>
        <path d="M-7 0H7M0-7V7"/>
      </g>
    }
  </PostButton>
}

pub view CartButton(stage: Stage) {
  returned = session.sacks.returned

  <PostButton post={:cart} place={stage.cart} name="The cart" description="Has {returned}.">
    <LabeledCart returned={returned} is_stage_tall={stage.is_tall}/>
  </PostButton>
}

view PostButton(
  post: Post,
  place: Point,
  name: Str,
  description: Str,
  is_loadable: Bool = false,
  children: view(),
) {
  live is_welcoming = session.can_tie_to(post)
  live offer = if session.held is none {
    ""
  } else {
    "{name} {if @is_welcoming { "can" } else { "can't" }} take the knot. "
  }

  <Ringed
    is_cart={post == :cart}
    place={place}
    class.loadable={is_loadable}
    class.welcoming={@is_welcoming}
    class.suggested={session.remark.suggested_post() == post}
    class.troubled={session.remark.worries_about(post)}
    aria-label={name}
    aria-description={@offer + description}
    on.press={session.press(post)}
  >
    children()
  </Ringed>
}
