// The bar above the workshop's field, with what's done to the draft as a whole.
import icons { Icon }
import widgets/menus
import ./drafting
import ./rules/draft { default_title }
import ./session

pub view DraftBar() {
  <div class="bar">
    <div class="group naming"><TitleField/><StartAfresh/></div>
  </div>
}

view TitleField() {
  // A field that's been emptied stands for the default, and stays empty to be typed in.
  var is_emptied = false
  live title = drafting.draft.title

  <label>
    "Title"
    <input
      autocomplete="off"
      placeholder={default_title}
      value={if @is_emptied and @title == default_title { "" } else { Text(@title) }}
      on.input={
        @is_emptied = value.is_empty()
        drafting.type_title(value)
      }
      on.blur={
        @is_emptied = false
        drafting.finish_title()
      }
    />
  </label>
}

view StartAfresh() {
  <menus.Menu>
    view label() { "Start afresh"<Icon name={icons.chevron_down}/> }
    <menus.MenuItem on.click={drafting.start_empty(:one_spot)}>
      "Empty field, one spot at the gate"
    </menus.MenuItem>
    <menus.MenuItem on.click={drafting.start_empty(:two_spots)}>
      "Empty field, two spots at the gate"
    </menus.MenuItem>
    <menus.MenuItem on.click={drafting.start_from(session.puzzle)}>
      "Copy “{session.puzzle.title}”"
    </menus.MenuItem>
  </menus.Menu>
}
