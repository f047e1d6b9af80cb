// The bar above the workshop's field, with what's done to the draft as a whole.
import browser
import icons { Icon }
import router
import widgets/menus
import ./destination { Destination }
import ./drafting
import ./judging
import ./rules/title { cut_to_fit, default_title, or_default }
import ./session

pub view DraftBar() {
  <div class="bar">
    <div class="group naming"><TitleField/><StartAfresh/></div>
    <div class="group actions">
      <button
        disabled={drafting.corral is none}
        on.click={router.push(session.open_at.trial_address())}
      >
        <Icon name={icons.play}/>"Try it"
      </button>
      <Sharing/>
    </div>
  </div>
}

view TitleField() {
  // What's typed stays for as long as it stands for the title, so a blank field can be typed in.
  var typed: Text? = none
  live title = drafting.draft.shown_title()

  <label>
    "Title"
    <input
      autocomplete="off"
      placeholder={default_title}
      value={if @typed is some(text) and or_default(text) == @title { text } else { Text(@title) }}
      on.input={
        text = cut_to_fit(value)
        @typed = text
        drafting.type_title(or_default(text))
      }
      on.blur={
        @typed = none
        drafting.finish_title()
      }
    />
  </label>
}

view StartAfresh() {
  <menus.Menu>
    view label() { "Start afresh"<Icon name={icons.chevron_down}/> }
    <menus.MenuItem on.click={drafting.start_empty(:one_spot)}>
      "Empty field, one spot at the gate"
    </menus.MenuItem>
    <menus.MenuItem on.click={drafting.start_empty(:two_spots)}>
      "Empty field, two spots at the gate"
    </menus.MenuItem>
    <menus.MenuItem on.click={drafting.start_from(session.puzzle)}>
      "Copy “{session.puzzle.title}”"
    </menus.MenuItem>
  </menus.Menu>
}

view Sharing() {
  live address = judging.made.map(made => Destination.made(made).address())

  <button disabled={@address is none} on.click={if @address is some(link) { copy_link(link) }}>
    <Icon name={icons.link}/>"Copy link"
  </button>
  if @address is some(link) {
    <a class="button primary" href={link}>"Open link"<Icon name={icons.arrow_right}/></a>
  } else {
    <button disabled>"Open link"<Icon name={icons.arrow_right}/></button>
  }
}

action copy_link(address: Href) {
  restart if running

  drafting.answer("")
  is_copied = await Clipboard.write("{window.location.origin}{window.location.pathname}{address}")
  drafting.answer(
    if is_copied { "Copied." } else { "It wouldn't copy. Open the link, and copy its address." }
  )
}
