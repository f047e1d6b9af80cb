import test_tabs { BrowserTab, css, open_blank_tab, wait }
import ./making { description, empty_workshop, opinion, spot, workshop_with_copy }
import ./playing { hold_key, open_muted }

with test_tabs

test "a corral can be made by the keyboard alone" {
  tab = open_muted("/?corral=1&workshop=draft")
  tab.press_in(spot(5, 2), "enter")
  expect tab.is_focused("Dolly") and tab.attribute("Dolly", "aria-pressed") == "true"
  tab.press("enter")
  expect tab.is_focused("Limit")
  tab.press("tab")
  tab.press("tab")
  expect tab.is_focused("Wants")
  tab.press("escape")
  expect tab.is_focused("Dolly")

  tab.press_in("Ropes", "enter")
  tab.press_in("Dolly", "space")
  expect tab.count(css(".welcoming")) == 1
  tab.press_in("The cart", "space")
  expect opinion(tab) == "There's nobody at the gate."

  tab.press_in("Llamas", "enter")
  tab.press_in("Dolly", "enter")
  tab.press_in("Remove Dolly", "enter")
  expect tab.is_focused(spot(5, 2)) and tab.count(css(".rope")) == 0
}

test "a key that's held counts as one press, and Escape lets go of a rope's first end" {
  tab = workshop_with_copy(5)
  tab.click("Ropes")
  hold_key(tab, "Dolly", "enter", 3)
  expect tab.attribute("Dolly", "aria-pressed") == "true"
  tab.press("escape")
  tab.press_in("Pisco", "enter")
  expect tab.count(css(".rope")) == 3
}

test "on a short phone, the last spot comes out from behind the panel when it has the focus" {
  set_time_limit(120s)
  tab = empty_workshop()
  tab.resize(375, 600)
  tab.focus(spot(6, 3))
  tab.press("tab")
  expect tab.is_focused("The cart")
  expect not tab.bounding_box("The cart").overlaps(tab.bounding_box(css(".panel")))
}

test "a corral can be made by touch" {
  set_time_limit(120s)
  tab = open_blank_tab()
  tab.add_touch_screen()
  tab.resize(375, 600)
  tab.visit("/?corral=1&workshop=draft")
  for target in [spot(1, 2), "Cart", spot(2, 1), "Ropes", "Dolly", "The cart"] { tab.tap(target) }
  expect opinion(tab).starts_with("It's already loaded.")
  expect description(tab, "Dolly").contains("Roped to the cart.")
}

fn expect_to_fit_a_phone(tab: BrowserTab) {
  expect not tab.overflows_horizontally(css("html"))
  for box in tab.bounding_boxes(css("button, a, input, select, .halo, .reach")) {
    expect box.width >= 24.0 and box.height >= 24.0 and box.x >= 0.0 and box.x + box.width <= 375.0
  }
}

test "at 375 by 600, nothing scrolls sideways and each target is 24 pixels" {
  set_time_limit(120s)
  tab = workshop_with_copy(each(4, 16))
  tab.resize(375, 600)
  tools = tab.bounding_box(css(".segmented"))
  expect tools.y + tools.height <= 600.0
  tab.type("Title", "W".repeat(30))
  tab.click(css(".post:nth-child(3)"))
  wait(1s)
  expect_to_fit_a_phone(tab)

  tab.click("Start afresh")
  expect_to_fit_a_phone(tab)
  tab.press("escape")

  tab.click("Try it")
  expect_to_fit_a_phone(tab)
  tab.click("Back to the draft")
  tab.click("Open link")
  wait(1s)
  expect_to_fit_a_phone(tab)
  expect tab.is_visible("Made by a player") and tab.bounding_box(css(".game")).height <= 600.0

  tab.visit("/?made=x")
  expect_to_fit_a_phone(tab)
}

test "random steps never break the workshop" {
  set_time_limit(120s)
  tab = if each(false, true) { workshop_with_copy(5) } else { empty_workshop() }
  tab.run_random_steps(80)
}

fn scroll_to_the_top(tab: BrowserTab) {
  tab.scroll_by(css(".panel"), 0.0, -2000.0)
  wait(1s)
  expect tab.bounding_box(css(".game")).y == 0.0
}

fn expect_a_clear_masthead(tab: BrowserTab, width: Int) {
  for name in ["Unmute", "How to play", "Corrals"] {
    box = tab.bounding_box(name)
    expect box.x >= 0.0 and box.y >= 0.0 and box.x + box.width <= F64(width)
    for other in tab.bounding_boxes(css("h1, hgroup, main, .panel")) {
      expect not other.overlaps(box)
    }
  }
}

test "on a phone that's held sideways, the workshop can be used and left" {
  set_time_limit(120s)
  tab = workshop_with_copy(5)
  tab.click("Dolly")
  (width, height) = each((844, 340), (800, 304), (740, 360), (568, 320))
  tab.resize(width, height)
  scroll_to_the_top(tab)
  expect_a_clear_masthead(tab, width)
  tab.click("Corrals")
  expect tab.is_visible("The trail")
  tab.click("Close")

  tab.type("Limit", "3")
  expect description(tab, "Dolly").contains("limit 3.")
  tab.click("Undo")
  expect description(tab, "Dolly").contains("limit 2.")
}
