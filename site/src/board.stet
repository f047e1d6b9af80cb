// The corral, with everyone in it.
import ./flights { Flights }
import ./frame { Background, Frame }
import ./grip
import ./pictures/bunting { Bunting }
import ./pictures/outcry { Outcry }
import ./posts { CartButton, LlamaButton }
import ./rigging { Knots, Ropes }
import ./session
import ./stage { Stage }

pub view Board() {
  live stage = Stage(session.start, frame.window)

  <Frame
    stage={@stage}
    class="board"
    aria-label="The corral"
    on.pointermove={grip.follow(event, @stage)}
    on.pointerup={grip.release(event, @stage)}
    on.pointercancel={grip.cancel()}
  >
    // A touch that puts a knot back mustn't go on to click a llama nearby.
    <Background stage={@stage} on.pointerdown={grip.cancel()} on.touchend.prevent={}/>
    <g class="ropes"><Ropes stage={@stage}/></g>
    for at, llama in session.attempt.corral.herd key at {
      <LlamaButton at={at} llama={llama} stage={@stage}/>
    }
    <CartButton stage={@stage}/>
    if not session.attempt.is_won() { <Knots stage={@stage}/> }
    if session.is_celebrating { <Bunting/> }
    <Outcries stage={@stage}/>
    <Flights stage={@stage}/>
  </Frame>
}

view Outcries(stage: Stage) {
  sacks = session.sacks

  for at, llama in session.attempt.corral.herd key at {
    if sacks.loads[at] <= llama.limit { continue }
    <g transform={stage.llamas[at].translation()}><Outcry choice={at + sacks.handed_out}/></g>
  }
}
