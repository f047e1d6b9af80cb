// The ropes on the board, and the knots that they're retied by.
import ./curve { Curve }
import ./grip
import ./pictures/rope_line { KnotFigure, RopeLine }
import ./remarks { name_of }
import ./rules/ropes { Knot, Post, Rope }
import ./session
import ./stage { Point, Stage }

pub view Ropes(stage: Stage) {
  for at, rope in session.attempt.corral.ropes key at {
    if session.held is some(knot) and knot.rope == at {
      <RopeLine
        curve={Curve.loose(stage.place(rope.far_end(knot.post)), knot_place(stage, rope, knot))}
      />
    } else {
      <RopeLine curve={Curve.between(stage, rope.one, rope.other)}/>
    }
  }
}

pub view Knots(stage: Stage) {
  for at, rope in session.attempt.corral.ropes key at {
    <KnotButton knot={Knot { rope: at, post: rope.one }} rope={rope} stage={stage}/>
    <KnotButton knot={Knot { rope: at, post: rope.other }} rope={rope} stage={stage}/>
  }
}

view KnotButton(knot: Knot, rope: Rope, stage: Stage) {
  if session.held is some(other) and other != knot { return }

  corral = session.attempt.corral

  <g
    class="knot"
    class.held={session.held == knot}
    class.suggested={session.remark.suggested_knot() == knot}
    class.carried={session.held == knot and grip.loose_end is not none}
    transform={knot_place(stage, rope, knot).translation()}
    role="button"
    tabindex="0"
    aria-label="Knot at {name_of(corral.herd, knot.post)}, from {name_of(corral.herd, rope.far_end(knot.post))}"
    aria-pressed={session.held == knot}
    on.pointerdown={grip.take_by_pointer(knot, event)}
    on.pointermove={}
    // The browser would take a short drag for a tap, and click the llama beside the knot.
    on.touchend.prevent={}
    on.click={grip.click(knot, event)}
    on.keydown.enter={if not event.repeat { grip.toggle(knot) }}
    on.keydown.space.prevent={if not event.repeat { grip.toggle(knot) }}
  >
    <circle class="reach" r={stage.knot_reach()}/>
    <g class="bead"><KnotFigure/></g>
  </g>
}

fn knot_place(stage: Stage, rope: Rope, knot: Knot) -> Point {
  if session.held == knot and grip.loose_end is some(point) { return point }
  Curve.between(stage, knot.post, rope.far_end(knot.post)).knot()
}
