// The mountains, the plain and the corral's stone wall. They run on past the stage's edges, so that
// they fill a window of any shape.
import random
import ../stage { Point, Stage }

const horizon = 96
const half_gate = 78.0
const stone_spacing = 27.0

pub view Scenery(stage: Stage) {
  <g aria-hidden="true">
    <Backdrop/>
    <Ground stage={stage}/>
    for at, stone in wall_stones(stage) key at {
      <rect
        class="stone shade-{stone.shade}"
        transform="{stone.center.translation()} rotate({stone.tilt})"
        x="-17"
        y="-14"
        width="34"
        height="28"
        rx="11"
      />
    }
  </g>
}

view Backdrop() {
  <defs>
    <linearGradient id="sky" gradientUnits="userSpaceOnUse" x1="0" y1="-40" x2="0" y2={horizon}>
      <stop class="zenith" offset="0"/>
      <stop class="haze" offset="1"/>
    </linearGradient>
    <pattern id="tussocks" width="260" height="190" patternUnits="userSpaceOnUse">
      <path class="tussock" d="M40 50l-8-13m8 13l-2-18m2 18l5-16m-5 16l11-9"/>
      <path class="tussock" d="M180 140l-9-11m9 11l-3-17m3 17l5-15m-5 15l11-8"/>
      <path class="tussock" d="M212 44l-4-8m4 8l4-9M84 160l-4-8m4 8l4-9"/>
      <circle class="flower" cx="118" cy="88" r="3"/>
      <circle class="flower" cx="128" cy="94" r="2.2"/>
    </pattern>
  </defs>
  <rect fill="url(#sky)" x="-3000" y="-3000" width="7000" height="3200"/>
  <circle class="sun" cx="150" cy="44" r="26"/>
  for repeat in -3..4 {
    <g transform="translate({repeat * 900} 0)">
      <path
        class="peaks"
        d="M-1 100V62L60 30 130 78 200 56 290 8 380 70 450 40 510 74 620 14 700 62 760 34 840 80 901 62V100Z"
      />
      <path
        class="snow"
        d="M290 8L247 31 272 28 284 41 300 28 326 33ZM620 14L583 34 606 32 619 44 632 31 655 35ZM760 34L738 44 758 50 780 45ZM60 30L40 41 60 46 77 42Z"
      />
      <path class="foothills" d="M-1 100V82Q110 58 230 84T480 80 720 82 901 82V100Z"/>
    </g>
  }
  <rect class="plain" x="-3000" y={horizon} width="7000" height="4000"/>
  <rect fill="url(#tussocks)" x="-3000" y={horizon + 8} width="7000" height="4000"/>
}

view Ground(stage: Stage) {
  pen = stage.pen

  <rect
    class="earth"
    x={pen.left}
    y={pen.top}
    width={pen.right - pen.left}
    height={pen.bottom - pen.top}
  />
  <ellipse class="earth" cx={stage.herder.x} cy={stage.herder.y + 40.0} rx="115" ry="42"/>
}

data Stone { center: Point, tilt: Int, shade: Int }

// The seed is fixed, so the wall is rough in the same way each time that it's drawn.
fn wall_stones(stage: Stage) -> List<Stone> {
  pen = stage.pen
  corners = [
    Point { x: pen.left, y: pen.top },
    Point { x: pen.right, y: pen.top },
    Point { x: pen.right, y: pen.bottom },
    Point { x: pen.left, y: pen.bottom },
  ]

  var rng = random.new(7), stones = List<Stone>()
  for side, from in corners {
    to = corners[(side + 1) % 4]
    count = (from.distance_to(to) / stone_spacing).to_int_clamped(1, 99)
    for step in 0..count {
      jitter = Point { x: rng.float() - 0.5, y: rng.float() - 0.5 } * 6.0
      center = from + (to - from) * (F64(step) / F64(count)) + jitter
      if stage.distance_to_gate(center) < half_gate { continue }
      stones.push(Stone { center, tilt: rng.between(-18, 18), shade: rng.below(3) })
    }
  }

  stones
}
