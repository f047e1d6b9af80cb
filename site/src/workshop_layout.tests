// Measures the workshop in windows of many sizes.
import random
import test_tabs { BoundingBox, BrowserTab, css, wait }
import ./making { description, empty_workshop, set, spot, workshop_with_copy }

with test_tabs

test "on a short phone, the last spot comes out from behind the panel when it has the focus" {
  set_time_limit(120s)
  tab = empty_workshop()
  tab.resize(375, 600)
  tab.focus(spot(6, 3))
  tab.press("tab")
  expect tab.is_focused("The cart")
  expect not tab.bounding_box("The cart").overlaps(tab.bounding_box(css(".panel")))
}

fn expect_to_fit_a_phone(tab: BrowserTab) {
  expect not tab.overflows_horizontally(css("html"))
  for box in tab.bounding_boxes(css("button, a, input, select, .halo, .reach")) {
    expect box.width >= 24.0 and box.height >= 24.0 and box.x >= 0.0 and box.x + box.width <= 375.0
  }
}

test "at 375 by 600, nothing scrolls sideways and each target is 24 pixels" {
  set_time_limit(120s)
  tab = workshop_with_copy(each(4, 16))
  tab.resize(375, 600)
  tools = tab.bounding_box(css(".segmented"))
  expect tools.y + tools.height <= 600.0
  tab.type("Title", "W".repeat(30))
  tab.click(css(".post:nth-child(3)"))
  wait(1s)
  expect_to_fit_a_phone(tab)

  tab.click("Start afresh")
  expect_to_fit_a_phone(tab)
  tab.press("escape")

  tab.click("Try it")
  expect_to_fit_a_phone(tab)
  tab.click("Back to the draft")
  tab.click("Open link")
  wait(1s)
  expect_to_fit_a_phone(tab)
  expect tab.is_visible("Made by a player") and tab.bounding_box(css(".game")).height <= 600.0

  tab.visit("/?made=x")
  expect_to_fit_a_phone(tab)
}

fn scroll_to_the_top(tab: BrowserTab) {
  tab.scroll_by(css(".panel"), 0.0, -2000.0)
  wait(1s)
  expect tab.bounding_box(css(".game")).y == 0.0
}

fn is_in_window(box: BoundingBox, width: Int, height: Int) -> Bool {
  0.0 <= box.x <= F64(width) - box.width and 0.0 <= box.y <= F64(height) - box.height
}

fn expect_a_clear_masthead(tab: BrowserTab, width: Int, height: Int) {
  for name in ["Unmute", "How to play", "Corrals"] {
    box = tab.bounding_box(name)
    expect is_in_window(box, width, height)
    for other in tab.bounding_boxes(css("h1, hgroup, main, .panel")) {
      expect not other.overlaps(box)
    }
  }
}

test "on a phone that's held sideways, the workshop can be used and left" {
  set_time_limit(120s)
  tab = workshop_with_copy(5)
  tab.click("Dolly")
  (width, height) = each((844, 340), (800, 304), (740, 360), (568, 320))
  tab.resize(width, height)
  scroll_to_the_top(tab)
  expect_a_clear_masthead(tab, width, height)
  tab.click("Corrals")
  expect tab.is_visible("The trail")
  tab.click("Close")

  tab.type("Limit", "3")
  expect description(tab, "Dolly").contains("limit 3.")
  tab.click("Undo")
  expect description(tab, "Dolly").contains("limit 2.")
}

// The corners of each layout that the style sheets have, and some windows between.
fn windows() -> List<(Int, Int)> {
  var rng = random.new(1), sizes = List<(Int, Int)>()
  for width in [560, 640, 641, 1201] {
    for height in [300, 480, 481] { sizes.push((width, height)) }
  }

  for _ in 0..8 { sizes.push((560 + rng.below(500), 300 + rng.below(400))) }
  sizes
}

// Scrolls down until each control has been whole in the window, and clear of the panel unless it's
// the panel's own.
fn expect_all_in_reach(tab: BrowserTab, width: Int, height: Int) {
  var reached = Set<Int>()
  loop {
    panel = tab.bounding_box(css(".panel"))
    others = tab.bounding_boxes(css("main :is(button, a, input, .halo)"))
    controls = others + tab.bounding_boxes(css(".panel :is(button, select)"))
    for at, box in controls {
      is_covered = at < others.size and panel.overlaps(box)
      if is_in_window(box, width, height) and not is_covered { reached.add(at) }
    }

    if reached.size == controls.size { return }
    top = tab.bounding_box(css(".game")).y
    tab.scroll_by(css(".panel"), 0.0, 100.0)
    wait(1s)
    expect tab.bounding_box(css(".game")).y < top
  }
}

test "in any window of at least 560 by 300, the masthead is clear and every control is in reach" {
  set_time_limit(120s)
  tab = workshop_with_copy(16)
  tab.type("Title", "W".repeat(30))
  match each(0..3) {
    0 => tab.click("Dolly")
    1 => {
      // The panel is tallest when the herder has much to say.
      for name in ["Luna", "Kuzco", "Bruno", "Inca"] { set(tab, name, "Limit", 1) }
      tab.click("Remove Inca")
      tab.click("Cart")
      tab.click(css(`[aria-label^="Empty spot"]`))
      tab.click("Dolly")
    }
    else => tab.click("Try it")
  }

  for (width, height) in windows() {
    tab.resize(width, height)
    scroll_to_the_top(tab)
    expect_a_clear_masthead(tab, width, height)
    expect_all_in_reach(tab, width, height)
  }
}
