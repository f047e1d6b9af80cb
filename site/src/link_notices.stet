// What's shown in place of a corral while its link is being opened, or if it can't be.
import icons { Icon }
import ./pictures/herder { HerderFace }
import ./scoreboard

pub view OpeningLink() {
  <Notice><p role="status">"Let me look this corral over…"</p></Notice>
}

pub view DamagedLink() {
  <Notice>
    <p role="alert">
      "This link is damaged, so I can't open its corral. Ask for it to be sent again."
    </p>
    <a class="button primary" href={scoreboard.next_on_trail().address()}>
      "Go to the trail"<Icon name={icons.arrow_right}/>
    </a>
  </Notice>
}

view Notice(children: view()) {
  <div class="notice">
    <svg viewBox="-34 -94 68 72" aria-hidden="true"><HerderFace/></svg>
    children()
  </div>
}
