// A puzzle about loading a roped herd of llamas. README.md has a map of the files.
import ./board { Board }
import ./panel { Panel }
import ./session

view Page() {
  <div class="game" on.keydown.escape={session.put_back()}>
    <title>"{session.puzzle.title} · One Sack Too Many"</title>
    <header>
      <h1>"One Sack Too Many"</h1>
      <hgroup><p>{session.open_at.caption()}</p><h2>{session.puzzle.title}</h2></hgroup>
    </header>
    <main><Board/></main>
    <Panel/>
  </div>
}
