// The sacks that are in the air.
import ./beats { Toss }
import ./pictures/sack { Sack }
import ./playback
import ./stage { Point, Stage }

const back_height = Point { y: -24.0 }

pub view Flights(stage: Stage) {
  showing = playback.showing else return

  for at, toss in showing.beat.tosses key (playback.beats_shown, at) {
    <Flight toss={toss} stage={stage} milliseconds={showing.milliseconds}/>
  }
}

view Flight(toss: Toss, stage: Stage, milliseconds: Int) {
  start = if toss.from is some(llama) { stage.llamas[llama] } else { stage.herder }
  trip = stage.place(toss.to) - start

  <g transform={(start + back_height).translation()} aria-hidden="true">
    <g
      class="flight"
      style.--across="{trip.x}px"
      style.--down="{trip.y}px"
      style.--time="{milliseconds}ms"
    >
      <g class="arc"><g class="tumble"><Sack/></g></g>
    </g>
  </g>
}
