import ./board { Board }
import ./rules/game { Game }
import ./rules/trail { trail }

view Page() {
  <main><Board game={Game(trail[0].corral)}/></main>
}
