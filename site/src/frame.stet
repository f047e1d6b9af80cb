// What the game's board and the workshop's field are both drawn in.
import viewport
import ./pictures/herder { Herder }
import ./pictures/scenery { Scenery }
import ./stage { Point, Stage }

// The size that a stage is laid out for.
pub live window = Point { x: F64(viewport.width), y: F64(viewport.height) }

pub view Frame(stage: Stage, children: view(), ...svg) {
  <svg
    font-size={stage.label_size()}
    style.--zoom="{stage.zoom}"
    viewBox="0 0 {stage.size.x} {stage.size.y}"
    role="group"
    ...
  >
    children()
  </svg>
}

// All that's behind the ropes and the herd.
pub view Background(stage: Stage, ...g) {
  <g ...>
    <Scenery stage={stage}/>
    <g transform={stage.herder.translation()}><Herder/></g>
  </g>
}
