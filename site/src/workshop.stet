// The field that a draft is laid out on.
import ./curve { Curve }
import ./draft_bar { DraftBar }
import ./draft_words { describe_spot, place_of }
import ./drafting
import ./figures { LabeledCart, Ringed, TaggedLlama }
import ./frame { Background, Frame }
import ./pictures/rope_line { RopeLine }
import ./rules/llama { Spot }
import ./stage { Point, Stage }

pub view Workshop() {
  <div class="workshop"><DraftBar/><div class="ground"><Field/></div></div>
}

view Field() {
  live stage = Stage.for_draft(drafting.draft, frame.window)

  <Frame stage={@stage} class="field" aria-label="The field">
    <Background stage={@stage} role="presentation" on.click={drafting.let_go()}/>
    <g class="ropes">
      for at, rope in drafting.draft.ropes key at {
        <RopeLine curve={Curve.between(@stage, rope.one, rope.other)}/>
      }
    </g>
    // A spot stays one button whoever stands on it, so that it keeps the focus.
    for spot in drafting.draft.field() key spot {
      <SpotButton spot={spot} place={@stage.grid.place(spot)} is_stage_tall={@stage.is_tall}/>
    }
  </Frame>
}

view SpotButton(spot: Spot, place: Point, is_stage_tall: Bool) {
  draft = drafting.draft
  post = draft.post_at(spot)
  is_chosen = post is not none and post == drafting.chosen
  name = match post {
    some(:llama(at)) => draft.herd[at].name
    some(:cart) => "The cart"
    none => "Empty spot at {place_of(spot)}"
  }

  <Ringed
    id="spot-{spot.column}-{spot.row}"
    is_cart={post == :cart}
    place={place}
    class="loadable"
    class.welcoming={
      post is not none and drafting.rope_start is some(start) and start.is_beside(spot)
    }
    class.suggested={is_chosen}
    class.troubled={post is some(:llama(at)) and drafting.faults.concern(at)}
    aria-label={name}
    aria-description={describe_spot(draft, spot)}
    aria-pressed={if post is not none { is_chosen }}
    on.press={
      // The llama's settings would otherwise be many presses of Tab away. Escape comes back.
      opens_settings = value == :keyboard and drafting.tool == :llamas and post is some(:llama(_))
      drafting.press(spot)
      if opens_settings { Window.focus("limit") }
    }
  >
    match post {
      some(:llama(at)) => {
        llama = draft.herd[at]
        <TaggedLlama llama={llama} at={at} load={llama.starts_with} is_stage_tall={is_stage_tall}/>
      }
      some(:cart) => <LabeledCart returned={0} is_stage_tall={is_stage_tall}/>
      none => {
        <ellipse class="vacancy" cy="10" rx="52" ry="36"/>
        if drafting.tool != :ropes { <path class="invitation" d="M-14 10H14M0-4V24"/> }
      }
    }
  </Ringed>
}
