// The field that a draft is laid out on.
import ./board
import ./curve { Curve }
import ./draft_bar { DraftBar }
import ./draft_words { describe_spot, place_of }
import ./drafting
import ./pictures/cart { Cart }
import ./pictures/herder { Herder }
import ./pictures/llama_figure { LlamaFigure, mood_of }
import ./pictures/load_tag { LoadTag }
import ./pictures/rope_line { RopeLine }
import ./pictures/scenery { Scenery }
import ./posts { Ringed }
import ./rules/llama { Spot }
import ./stage { Stage }

pub view Workshop() {
  <div class="workshop"><DraftBar/><div class="ground"><Field/></div></div>
}

view Field() {
  live stage = Stage.for_draft(drafting.draft, board.window)

  <svg
    class="field"
    font-size={@stage.label_size()}
    style.--zoom="{@stage.zoom}"
    viewBox="0 0 {@stage.size.x} {@stage.size.y}"
    role="group"
    aria-label="The field"
  >
    <g role="presentation" on.click={drafting.let_go()}>
      <Scenery stage={@stage}/>
      <g transform={@stage.herder.translation()}><Herder/></g>
    </g>
    <g class="ropes">
      for at, rope in drafting.draft.ropes key at {
        <RopeLine curve={Curve.between(@stage, rope.one, rope.other)}/>
      }
    </g>
    // A spot stays one button whoever stands on it, so that it keeps the focus.
    for spot in drafting.draft.field() key spot {
      <SpotButton spot={spot} place={@stage.grid.place(spot)} is_tall={@stage.is_tall}/>
    }
  </svg>
}

view SpotButton(spot: Spot, place: stage.Point, is_tall: Bool) {
  draft = drafting.draft
  post = draft.post_at(spot)
  is_chosen = post is not none and post == drafting.chosen
  name = match post {
    some(:llama(at)) => draft.herd[at].name
    some(:cart) => "The cart"
    none => "Empty spot at {place_of(spot)}"
  }

  <Ringed
    id="spot-{spot.column}-{spot.row}"
    is_cart={post == :cart}
    place={place}
    class="loadable"
    class.welcoming={
      post is not none and drafting.rope_start is some(start) and start.is_beside(spot)
    }
    class.suggested={is_chosen}
    class.troubled={post is some(:llama(at)) and drafting.faults.concern(at)}
    aria-label={name}
    aria-description={describe_spot(draft, spot)}
    aria-pressed={if post is not none { is_chosen }}
    on.press={
      // The llama's settings would otherwise be many presses of Tab away. Escape comes back.
      opens_settings = value and drafting.tool == :llamas and post is some(:llama(_))
      drafting.press(spot)
      if opens_settings { Window.focus("limit") }
    }
  >
    match post {
      some(:llama(at)) => {
        llama = draft.herd[at]
        load = llama.starts_with
        <LlamaFigure load={load} wants={llama.wants} mood={mood_of(llama, load)} look={at}/>
        <LoadTag llama={llama} load={load} is_narrow={not is_tall}/>
      }
      some(:cart) => <Cart returned={0} label_y={if is_tall { 98 } else { 78 }}/>
      none => {
        <ellipse class="vacancy" cy="10" rx="52" ry="36"/>
        if drafting.tool != :ropes { <path class="invitation" d="M-14 10H14M0-4V24"/> }
      }
    }
  </Ringed>
}
