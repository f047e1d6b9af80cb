// A puzzle about loading a roped herd of llamas. README.md has a map of the files.
import ./board { Board }
import ./panel { Panel }
import ./session

view Page() {
  <div class="game">
    <header>
      <h1>"One Sack Too Many"</h1>
      <h2>{session.puzzle.title}</h2>
    </header>
    <main><Board/></main>
    <Panel/>
  </div>
}
