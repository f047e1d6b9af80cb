import test_tabs { css, open_blank_tab }
import ./making { description, empty_workshop, opinion, spot, workshop_with_copy }
import ./playing { hold_key, open_muted }

with test_tabs

test "a corral can be made by the keyboard alone" {
  tab = open_muted("/?corral=1&workshop=draft")
  tab.press_in(spot(5, 2), "enter")
  expect tab.is_focused("Dolly") and tab.attribute("Dolly", "aria-pressed") == "true"
  tab.press("enter")
  expect tab.is_focused("Limit")
  tab.press("tab")
  tab.press("tab")
  expect tab.is_focused("Wants")
  tab.press("escape")
  expect tab.is_focused("Dolly")

  tab.press_in("Ropes", "enter")
  tab.press_in("Dolly", "space")
  expect tab.count(css(".welcoming")) == 1
  tab.press_in("The cart", "space")
  expect opinion(tab) == "There's nobody at the gate."

  tab.press_in("Llamas", "enter")
  tab.press_in("Dolly", "enter")
  tab.press_in("Remove Dolly", "enter")
  expect tab.is_focused(spot(5, 2)) and tab.count(css(".rope")) == 0
}

test "a key that's held counts as one press, and Escape lets go of a rope's first end" {
  tab = workshop_with_copy(5)
  tab.click("Ropes")
  hold_key(tab, "Dolly", "enter", 3)
  expect tab.attribute("Dolly", "aria-pressed") == "true"
  tab.press("escape")
  tab.press_in("Pisco", "enter")
  expect tab.count(css(".rope")) == 3
}

test "a corral can be made by touch" {
  set_time_limit(120s)
  tab = open_blank_tab()
  tab.add_touch_screen()
  tab.resize(375, 600)
  tab.visit("/?corral=1&workshop=draft")
  for target in [spot(1, 2), "Cart", spot(2, 1), "Ropes", "Dolly", "The cart"] { tab.tap(target) }
  expect opinion(tab).starts_with("It's already loaded.")
  expect description(tab, "Dolly").contains("Roped to the cart.")
}

test "random steps never break the workshop" {
  set_time_limit(120s)
  tab = if each(false, true) { workshop_with_copy(5) } else { empty_workshop() }
  tab.run_random_steps(80)
}
