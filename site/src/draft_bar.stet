// The bar above the workshop's field, with what's done to the draft as a whole.
import browser
import icons { Icon }
import router
import widgets/menus
import ./destination { Destination }
import ./drafting
import ./judging
import ./rules/draft { default_title, longest_title }
import ./session

pub view DraftBar() {
  <div class="bar">
    <div class="group naming"><TitleField/><StartAfresh/></div>
    <div class="group actions">
      <button
        disabled={drafting.corral is none}
        on.click={router.push(session.open_at.trial_address())}
      >
        <Icon name={icons.play}/>"Try it"
      </button>
      <Sharing/>
    </div>
  </div>
}

view TitleField() {
  // A field that's been made blank stands for the default, and stays as it is to be typed in.
  var blank: Text? = none
  live title = drafting.draft.shown_title()

  <label>
    "Title"
    <input
      autocomplete="off"
      placeholder={default_title}
      value={if @blank is some(spaces) and @title == default_title { spaces } else { Text(@title) }}
      on.input={
        typed = value.first_chars(longest_title)
        @blank = if typed.is_blank() { typed } else { none }
        drafting.type_title(value)
      }
      on.blur={
        @blank = none
        drafting.finish_title()
      }
    />
  </label>
}

view StartAfresh() {
  <menus.Menu>
    view label() { "Start afresh"<Icon name={icons.chevron_down}/> }
    <menus.MenuItem on.click={drafting.start_empty(:one_spot)}>
      "Empty field, one spot at the gate"
    </menus.MenuItem>
    <menus.MenuItem on.click={drafting.start_empty(:two_spots)}>
      "Empty field, two spots at the gate"
    </menus.MenuItem>
    <menus.MenuItem on.click={drafting.start_from(session.puzzle)}>
      "Copy “{session.puzzle.title}”"
    </menus.MenuItem>
  </menus.Menu>
}

view Sharing() {
  live address = judging.made.map(made => Destination.made(made).address())

  <button disabled={@address is none} on.click={if @address is some(link) { copy_link(link) }}>
    <Icon name={icons.link}/>"Copy link"
  </button>
  if @address is some(link) {
    <a class="button primary" href={link}>"Open link"<Icon name={icons.arrow_right}/></a>
  } else {
    <button disabled>"Open link"<Icon name={icons.arrow_right}/></button>
  }
}

action copy_link(address: Href) {
  restart if running

  drafting.answer("")
  is_copied = await Clipboard.write("{window.location.origin}{window.location.pathname}{address}")
  drafting.answer(
    if is_copied { "Copied." } else { "It wouldn't copy. Open the link, and copy its address." }
  )
}
