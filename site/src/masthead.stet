// The bar above the corral.
import icons { Icon }
import ./drafting
import ./navigation
import ./rules/title { ShownTitle }
import ./session
import ./sound

pub data Heading { caption: Text, title: ShownTitle }

pub live heading = match navigation.screen {
  :game => Heading { caption: session.open_at.caption(), title: session.puzzle.title }
  :opening => Heading { caption: "A link", title: "One moment" }
  :damaged_link => Heading { caption: "A link", title: "Damaged link" }
  :workshop => Heading { caption: "Make a corral", title: "The workshop" }
  :trial => Heading { caption: "Trying a draft", title: drafting.draft.shown_title() }
}

// A made corral can have any title, even one from the trail, so its caption always shows.
live is_made =
  navigation.screen == :trial or (navigation.screen == :game and session.open_at is :made(_))

pub view Masthead(on.map, on.help) {
  live sound_label = if sound.is_on { "Mute" } else { "Unmute" }

  <header class.made={@is_made}>
    <h1>"One Sack Too Many"</h1>
    <hgroup><p>{@heading.caption}</p><h2>{@heading.title}</h2></hgroup>
    <div class="tools">
      <button
        class="ghost icon"
        aria-label={@sound_label}
        data-tip={@sound_label}
        on.click={sound.toggle()}
      >
        <Icon name={if sound.is_on { icons.volume_2 } else { icons.volume_x }}/>
      </button>
      <button
        class="ghost icon"
        aria-label="How to play"
        data-tip="How to play"
        on.click={on.help()}
      >
        <Icon name={icons.circle_question_mark}/>
      </button>
      <button on.click={on.map()}><Icon name={icons.map}/>"Corrals"</button>
    </div>
  </header>
}
