import test_tabs { BrowserTab, wait }
import ./making {
  description, enter_workshop, has_par, opinion, rope, set, start_afresh, want, workshop_with_copy,
}
import ./playing { board_button, give, moves, open_muted, retie, shown, stars_on_map }

with test_tabs

fn wants(tab: BrowserTab) -> List<Text> {
  ["Dolly", "Pisco", "Yapa"].map(name => Text(description(tab, name).split(',').list()[1].trim()))
}

test "the loads of a trial can be wanted, which changes nothing else" {
  set_time_limit(120s)
  tab = open_muted("/?corral=5")
  give(tab, "Dolly")
  enter_workshop(tab)
  start_afresh(tab, "Copy")
  expect opinion(tab).starts_with("Par is 3.")
  for (name, load) in [("Dolly", 2), ("Pisco", 0), ("Yapa", 0)] {
    expect description(tab, name).starts_with("It starts with {load},")
  }

  tab.click("Try it")
  give(tab, "Dolly Dolly Dolly Dolly")
  tab.click("Want these loads")
  expect wants(tab) == ["wants 2", "wants 0", "wants 2"] and opinion(tab).starts_with("Par is 2.")
  expect shown(tab, ".news") == "Change 2. Dolly wants 2, Pisco wants 0 and Yapa wants 2."
  tab.click("Undo")
  expect wants(tab) == ["wants 1", "wants 1", "wants 2"]

  tab.click("Try it")
  retie(tab, "the cart, from Pisco", "Dolly")
  give(tab, "Dolly")
  tab.click("Want these loads")
  expect wants(tab) == ["wants 1", "wants 1", "wants 1"] and opinion(tab).starts_with("Par is 2.")
  expect description(tab, "Pisco")
    .starts_with("It starts with 0, wants 1, limit 1. Roped to the cart.")

  tab.back()
  expect shown(tab, ".moves") == "1 move · par 3"
}

test "wanting the loads that they want already is no change" {
  tab = workshop_with_copy(1)
  tab.click("Try it")
  give(tab, "Dolly Dolly Dolly")
  tab.click("Want these loads")
  expect shown(tab, ".news") == "They want these loads already." and has_par(tab, 3)
  tab.click("Undo")
  expect not tab.is_visible("Dolly") and tab.is_disabled("Undo")
}

test "a trial has no par, no hint and no win, even when it's already loaded" {
  set_time_limit(120s)
  tab = workshop_with_copy(1)
  if each(false, true) { want(tab, "Dolly Paco", [0, 0]) }
  tab.click("Try it")
  expect shown(tab, "hgroup") == "Trying a draft The last straw" and not tab.is_visible("Hint")
  give(tab, "Dolly Dolly Dolly")
  tab.press("h")
  wait(1s)
  expect shown(tab, ".remark").starts_with("Play by the usual rules.")
  give(tab, "Dolly")
  expect shown(tab, ".moves") == "4 moves"

  tab.click("Start over")
  give(tab, "Dolly Dolly Dolly")
  tab.click("Undo")
  expect shown(tab, ".moves") == "2 moves" and stars_on_map(tab) == "0 of 48 stars"
}

fn everything_saved(tab: BrowserTab) -> List<Text?> {
  tab.stored_keys(:local).map(key => tab.stored(:local, key))
}

test "leaving a trial any other way changes nothing, in the draft or in any game" {
  set_time_limit(120s)
  tab = open_muted(each("/?corral=5", "/?wild=4242"))
  tab.click(board_button(tab, 0))
  enter_workshop(tab)
  start_afresh(tab, "Copy")
  saved = everything_saved(tab)

  tab.click("Try it")
  for _ in 0..3 { tab.click(board_button(tab, 0)) }
  for key in ["r", "ctrl+z", "ctrl+z"] { tab.press(key) }
  match each(0..4) {
    0 => tab.click("Back to the draft")
    1 => tab.back()
    2 => enter_workshop(tab)
    else => {
      tab.reload()
      expect shown(tab, ".moves") == "0 moves"
      tab.click("Back to the draft")
    }
  }

  expect shown(tab, "h2") == "The workshop" and everything_saved(tab) == saved
}

test "a draft with a fault can't be tried by its address" {
  tab = workshop_with_copy(5)
  rope(tab, "Yapa-cart")
  tab.visit("/?corral=5&workshop=trial")
  expect shown(tab, "h2") == "The workshop" and tab.address() == "/?corral=5&workshop=draft"
}

test "a trial ends if another tab changes its corral" {
  tab = workshop_with_copy(5)
  tab.click("Try it")
  give(tab, "Dolly")
  set(open_muted("/?corral=1&workshop=draft"), "Yapa", "Limit", 1)
  expect shown(tab, "h2") == "The workshop" and wants(tab) == ["wants 1", "wants 1", "wants 1"]
}

test "a trial goes on if another tab only changes its title" {
  tab = workshop_with_copy(5)
  tab.click("Try it")
  give(tab, "Dolly")
  other = open_muted("/?corral=1&workshop=draft")
  for (typed, heading) in [("Old friends", "Old friends"), ("  ", "My corral")] {
    other.type("Title", typed)
    expect shown(tab, "h2") == heading and moves(tab) == "1 move"
  }

  tab.click("Back to the draft")
  expect shown(tab, "h2") == "The workshop" and tab.is_disabled("Undo")
}
