// The corral, with everyone in it.
import ./flights { Flights }
import ./grip
import ./pictures/bunting { Bunting }
import ./pictures/herder { Herder }
import ./pictures/outcry { Outcry }
import ./pictures/scenery { Scenery }
import ./posts { CartButton, LlamaButton }
import ./rigging { Knots, Ropes }
import ./session
import ./stage { Point, Stage }

pub var window = window_size()

task follow_window {
  loop {
    await Window.wait_for(["resize"])
    @window = window_size()
  }
}

fn window_size() -> Point {
  (width, height) = Window.size()
  Point { x: F64(width), y: F64(height) }
}

pub view Board() {
  live stage = Stage(session.start, @window)

  <svg
    class="board"
    font-size={@stage.label_size()}
    style.--zoom="{@stage.zoom}"
    viewBox="0 0 {@stage.size.x} {@stage.size.y}"
    role="group"
    aria-label="The corral"
    on.pointermove={grip.follow(event, @stage)}
    on.pointerup={grip.release(event, @stage)}
    on.pointercancel={grip.cancel()}
  >
    // A touch that puts a knot back mustn't go on to click a llama nearby.
    <g on.pointerdown={grip.cancel()} on.touchend.prevent={}>
      <Scenery stage={@stage}/>
      <g transform={@stage.herder.translation()}><Herder/></g>
    </g>
    <g class="ropes"><Ropes stage={@stage}/></g>
    for at, llama in session.attempt.corral.herd key at {
      <LlamaButton at={at} llama={llama} stage={@stage}/>
    }
    <CartButton stage={@stage}/>
    if not session.attempt.is_won() { <Knots stage={@stage}/> }
    if session.is_celebrating { <Bunting/> }
    <Outcries stage={@stage}/>
    <Flights stage={@stage}/>
  </svg>
}

view Outcries(stage: Stage) {
  sacks = session.sacks

  for at, llama in session.attempt.corral.herd key at {
    if sacks.loads[at] <= llama.limit { continue }
    <g transform={stage.llamas[at].translation()}><Outcry choice={at + sacks.handed_out}/></g>
  }
}
