// The corral, with everyone in it.
import ./animals { Animal }
import ./curve { Curve }
import ./flights { Flights }
import ./pictures/cart { Cart }
import ./pictures/herder { Herder }
import ./pictures/outcry { Outcry }
import ./pictures/rope_line { RopeLine }
import ./pictures/scenery { Scenery }
import ./session
import ./stage { Stage }

var is_tall = is_window_tall()

task follow_window {
  loop {
    await Window.wait_for(["resize"])
    @is_tall = is_window_tall()
  }
}

fn is_window_tall() -> Bool {
  (width, height) = Window.size()
  height > width
}

pub view Board() {
  live stage = Stage(session.puzzle.corral, @is_tall)

  <svg
    class="board"
    class.tall={@is_tall}
    viewBox="0 0 {@stage.size.x} {@stage.size.y}"
    role="group"
    aria-label="The corral"
  >
    <Scenery stage={@stage}/>
    <g transform={@stage.herder.translation()}><Herder/></g>
    for at, rope in session.attempt.corral.ropes key at {
      <RopeLine curve={Curve(@stage.place(rope.one), @stage.place(rope.other))}/>
    }
    <g transform={@stage.cart.translation()}><Cart returned={session.sacks.returned}/></g>
    for at, llama in session.attempt.corral.herd key at {
      <Animal at={at} llama={llama} place={@stage.llamas[at]}/>
    }
    <Outcries stage={@stage}/>
    <Flights stage={@stage}/>
  </svg>
}

view Outcries(stage: Stage) {
  sacks = session.sacks

  for at, llama in session.attempt.corral.herd key at {
    if sacks.loads[at] <= llama.limit { continue }
    <g transform={stage.llamas[at].translation()}><Outcry choice={at + sacks.handed_out}/></g>
  }
}
