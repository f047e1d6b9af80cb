// The bar above the corral.
import icons { Icon }
import ./session
import ./sound

pub view Masthead(on.map, on.help) {
  live sound_label = if sound.is_on { "Mute" } else { "Unmute" }

  <header>
    <h1>"One Sack Too Many"</h1>
    <hgroup><p>{session.open_at.caption()}</p><h2>{session.puzzle.title}</h2></hgroup>
    <div class="tools">
      <button
        class="ghost icon"
        aria-label={@sound_label}
        data-tip={@sound_label}
        on.click={sound.toggle()}
      >
        <Icon name={if sound.is_on { icons.volume_2 } else { icons.volume_x }}/>
      </button>
      <button
        class="ghost icon"
        aria-label="How to play"
        data-tip="How to play"
        on.click={on.help()}
      >
        <Icon name={icons.circle_question_mark}/>
      </button>
      <button on.click={on.map()}><Icon name={icons.map}/>"Corrals"</button>
    </div>
  </header>
}
