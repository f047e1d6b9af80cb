import test_tabs { BrowserTab, css, open_tab }
import ./curve { Curve }
import ./playing { drawn_loads, give, hold_key, open_muted, retie, shown }
import ./rules/trail { trail }

with test_tabs

const pisco_knot = "Knot at the cart, from Pisco"
const laptop = Point { x: 1280.0, y: 800.0 }
const phone = Point { x: 375.0, y: 667.0 }

fn open_new_knot() -> BrowserTab { open_muted("/?corral=5") }

fn expect_untouched(tab: BrowserTab) {
  expect tab.count(css(".held")) == 0 and tab.is_visible(pisco_knot)
  expect shown(tab, ".moves") == "0 moves · par 3"
}

test "a knot is retied by pressing it and then a llama, and sacks follow the new rope" {
  tab = open_new_knot()
  give(tab, "Dolly")
  tab.click(pisco_knot)
  expect tab.count(css(".held")) == 1 and tab.name_of(css(".welcoming")) == "Dolly"
  tab.click("Dolly")
  expect shown(tab, ".moves") == "2 moves · par 3"
  expect drawn_loads(tab, "Dolly Pisco Yapa") == [2, 0, 1]

  give(tab, "Dolly")
  expect drawn_loads(tab, "Dolly Pisco Yapa") == [1, 1, 2]
  expect tab.is_visible("Ready for the trail!") and tab.count(css(".knot")) == 0
}

test "a knot can be dragged, in a window of any shape" {
  set_time_limit(120s)
  tab = open_new_knot()
  (width, height) = each((1280, 800), (1800, 600), (390, 800))
  tab.resize(width, height)
  tab.drag(pisco_knot, "Dolly")
  expect tab.is_visible("Knot at Dolly, from Pisco") and tab.count(css(".held")) == 0
  expect shown(tab, ".moves") == "1 move · par 3"
}

test "a knot can be retied from the keyboard" {
  tab = open_new_knot()
  tab.press_in(pisco_knot, "enter")
  tab.press_in("Dolly", "enter")
  expect shown(tab, ".news") == "Move 1. The rope is now tied to Dolly."
}

test "a click with no pointer or key lifts a knot, and a second puts it back" {
  tab = open_new_knot()
  tab.fire_event(pisco_knot, "click")
  expect tab.attribute(pisco_knot, "aria-pressed") == "true"
  expect (tab.attribute("Dolly", "aria-description") else "").starts_with("Dolly can take")
  expect (tab.attribute("Yapa", "aria-description") else "").starts_with("Yapa can't take")
  tab.fire_event(pisco_knot, "click")
  expect_untouched(tab)

  for target in [pisco_knot, "Dolly"] { tab.fire_event(target, "click") }
  expect tab.is_visible("Knot at Dolly, from Pisco")
}

test "a slow press of Enter ties a knot, and doesn't go on to hand over sacks" {
  tab = open_new_knot()
  tab.press_in(pisco_knot, "enter")
  hold_key(tab, "Dolly", "enter", 2)
  expect shown(tab, ".moves") == "1 move · par 3"
}

test "a retying that strands llamas is refused, and they're named and ringed" {
  tab = open_muted("/?corral=6")
  retie(tab, "the cart, from Inti", "Luna")
  expect shown(tab, ".remark")
    == "No! That would leave Paco, Luna, Inti and Mote with no rope path to the cart."
  expect tab.count(css(".troubled")) == 4

  retie(tab, "Mote, from Inti", "Luna")
  expect tab.name_of(css(".troubled")) == "Mote"
  expect shown(tab, ".moves") == "0 moves · par 4"
}

test "Escape, a second press, or either of the rope's own posts, puts a knot back" {
  tab = open_new_knot()
  tab.click(pisco_knot)
  way_out = each("escape", pisco_knot, "Pisco", "The cart")
  if way_out == "escape" { tab.press(way_out) } else { tab.click(way_out) }
  expect_untouched(tab)
}

test "a knot that's dropped on the ground goes back" {
  tab = open_new_knot()
  tab.hover(pisco_knot)
  tab.pointer_down()
  tab.point_at(css(".board"), 60.0, 200.0)
  tab.pointer_up()
  expect_untouched(tab)
}

test "Escape in the middle of a drag neither ties the rope nor adds a sack" {
  tab = open_new_knot()
  dolly = Stage(trail[4].corral, laptop).llamas[0]
  tab.hover(pisco_knot)
  tab.pointer_down()
  tab.point_at(css(".board"), dolly.x, dolly.y)
  tab.press("escape")
  tab.pointer_up()
  expect_untouched(tab)
}

test "a finger can tap a knot and then a llama" {
  tab = open_new_knot()
  tab.resize(390, 800)
  tab.tap(pisco_knot)
  tab.tap("Dolly")
  expect tab.is_visible("Knot at Dolly, from Pisco")
}

test "a finger's drag ties the rope, unless it's interrupted" {
  tab = open_new_knot()
  stage = Stage(trail[4].corral, laptop)
  knot = Curve.between(stage, :cart, :llama(1)).knot()
  tab.finger_down(css(".board"), knot.x, knot.y)
  tab.finger_move(css(".board"), stage.llamas[0].x, stage.llamas[0].y)
  if each(false, true) {
    tab.cancel_touch()
    expect_untouched(tab)
  } else {
    tab.finger_up()
    expect shown(tab, ".moves") == "1 move · par 3"
  }
}

fn expect_a_drag_to_retie(tab: BrowserTab) {
  stage = Stage(trail[4].corral, laptop)
  knot = Curve.between(stage, :cart, :llama(1)).knot()
  tab.finger_down(css(".board"), knot.x, knot.y)
  tab.finger_move(css(".board"), stage.llamas[0].x, stage.llamas[0].y)
  tab.finger_up()
  expect tab.is_visible("Knot at Dolly, from Pisco") and shown(tab, ".moves") == "1 move · par 3"
}

test "a knot that has been tapped can still be dragged" {
  tab = open_new_knot()
  tab.tap(pisco_knot)
  expect_a_drag_to_retie(tab)
}

type Fiddle = tap | click | bare_click | enter | escape

test "each press lifts a knot or puts it back, and a drag works whatever came before it" {
  set_time_limit(120s)
  tab = open_new_knot()
  var is_held = false
  for _ in 0..2 {
    fiddle = each(Fiddle.tap, Fiddle.click, Fiddle.bare_click, Fiddle.enter, Fiddle.escape)
    match fiddle {
      :tap => tab.tap(pisco_knot)
      :click => tab.click(pisco_knot)
      :bare_click => tab.fire_event(pisco_knot, "click")
      :enter => tab.press_in(pisco_knot, "enter")
      :escape => tab.press("escape")
    }

    is_held = fiddle != :escape and not is_held
    expect tab.is_visible(css(".held")) == is_held
  }

  expect_a_drag_to_retie(tab)
}

test "a knot can be dropped in the very corner of a llama's ring" {
  tab = open_new_knot()
  dolly = Stage(trail[4].corral, laptop).llamas[0]
  tab.hover(pisco_knot)
  tab.pointer_down()
  tab.point_at(css(".board"), dolly.x - 68.0, dolly.y + 102.0)
  tab.pointer_up()
  expect tab.is_visible("Knot at Dolly, from Pisco")
}

// On this phone, that's a slip of 13 pixels.
test "a finger that slips off a knot onto its llama doesn't hand over a sack" {
  tab = open_muted("/?corral=16")
  tab.resize(375, 667)
  knot = Curve.between(Stage(trail[15].corral, phone), :llama(0), :llama(2)).knot()
  tab.finger_down(css(".board"), knot.x, knot.y)
  tab.finger_move(css(".board"), knot.x - 34.0, knot.y)
  tab.finger_up()
  expect shown(tab, ".moves") == "0 moves · par 5"
}

// The page and the browser each have their own idea of where a tap ends and a drag begins.
// The last corral has the smallest knots.
test "a slide of any length from a knot toward its own llama is no move" {
  set_time_limit(120s)
  tab = open_muted("/?corral=16")
  (width, height) = each((375, 667), (667, 375))
  tab.resize(width, height)
  knot = middle_of(tab, each("Knot at Dolly, from Inca", "Knot at Dolly, from Luna"))
  dolly = middle_of(tab, "Dolly")
  for pixels in 3..=21 by 3 {
    end = knot + (dolly - knot) * (F64(pixels) / knot.distance_to(dolly))
    tab.finger_down(css("body"), knot.x, knot.y)
    tab.finger_move(css("body"), end.x, end.y)
    expect tab.count(css(".held")) == 1
    tab.finger_up()
    tab.press("escape")
    expect shown(tab, ".moves") == "0 moves · par 5"
  }
}

test "with a knot held, a finger that slips toward a llama from any distance gives it no sack" {
  set_time_limit(120s)
  tab = open_muted("/?corral=16")
  tab.resize(375, 667)
  dolly = Stage(trail[15].corral, phone).llamas[0]
  for distance in 70..=160 by 15 {
    tab.press_in("Knot at Kuzco, from Inca", "enter")
    tab.finger_down(css(".board"), dolly.x + F64(distance), dolly.y - 75.0)
    tab.finger_move(css(".board"), dolly.x + F64(distance) - 36.0, dolly.y - 75.0)
    tab.finger_up()
    expect tab.count(css(".held")) == 0 and shown(tab, ".moves") == "0 moves · par 5"
  }
}

fn middle_of(tab: BrowserTab, target: Str) -> Point {
  box = tab.bounding_box(target)
  Point { x: box.x + box.width / 2.0, y: box.y + box.height / 2.0 }
}
