import ./pictures/scenery { Scenery }
import ./rules/trail { trail }
import ./stage { Stage }

view Page() {
  live stage = Stage(trail[0].corral, false)

  <main>
    <svg
      class="board"
      viewBox="0 0 {@stage.size.x} {@stage.size.y}"
      role="group"
      aria-label="The corral"
    >
      <Scenery stage={@stage}/>
    </svg>
  </main>
}
