// The notice that a game couldn't be saved.
import random
import test_tabs { BrowserTab, css, open_tab }
import ./making { enter_workshop, link_to, spot, start_afresh }
import ./playing { give, moves, moves_on_opening, open_muted, retie, shown }
import ./rules/draft { Draft }
import ./rules/trail { trail }

with test_tabs

fn has_notice(tab: BrowserTab) -> Bool {
  tab.is_visible("Your changes couldn't be saved on this device.")
}

test "a move that can't be saved raises the notice, which once dismissed stays away until a reload" {
  tab = open_muted("/?corral=15")
  give(tab, "Bruno")
  expect not has_notice(tab)
  tab.set_storage_full(true)
  give(tab, "Bruno")
  expect moves(tab) == "2 moves" and has_notice(tab)
  tab.click("Dismiss")
  give(tab, "Bruno")
  expect moves(tab) == "3 moves" and not has_notice(tab)

  tab.reload()
  expect moves(tab) == "1 move" and not has_notice(tab)
  give(tab, "Bruno")
  expect has_notice(tab)
}

// The knot is at the cart or at Dolly, in corral 5 or a copy of it.
fn move_piscos_rope(tab: BrowserTab) {
  if tab.is_visible("Knot at Dolly, from Pisco") {
    retie(tab, "Dolly, from Pisco", "The cart")
  } else {
    retie(tab, "the cart, from Pisco", "Dolly")
  }
}

test "whatever the step, the notice comes just when a game would be lost, until it's dismissed" {
  set_time_limit(120s)
  address: Text = each("/?corral=5", link_to(Draft.copy_of(trail[4])))
  var rng = random.new(each(0..2))
  (tab, looker) = (open_muted(address), open_muted("/"))
  for _ in 0..8 {
    tab.set_storage_full(false)
    _ = moves_on_opening(tab, address)
    var was_dismissed = false
    for _ in 0..5 {
      (before, had_notice, is_full) = (moves(tab), has_notice(tab), rng.chance(0.5))
      tab.set_storage_full(is_full)
      match rng.below(6) {
        0 => tab.press("r")
        1 | 2 => tab.press("ctrl+z")
        3 => if tab.is_enabled("Hint") { move_piscos_rope(tab) }
        else => tab.press_in("Dolly", "enter")
      }

      is_kept = moves_on_opening(looker, address)
        == (if tab.is_enabled("Hint") { moves(tab) } else { "0 moves" })
      if moves(tab) == before or was_dismissed {
        expect has_notice(tab) == had_notice
      } else if not is_kept or not is_full {
        expect has_notice(tab) == not is_kept
      }

      if has_notice(tab) and rng.chance(0.3) {
        tab.click("Dismiss")
        was_dismissed = true
      }
    }
  }
}

test "each kind of step raises the notice by itself, in a wild herd too" {
  tab = open_muted("/?wild=1")
  give(tab, "Fuego")
  retie(tab, "Fuego, from Rumi", "Illa")
  tab.set_storage_full(true)
  match each(0..5) {
    0 => give(tab, "Fuego")
    1 => retie(tab, "Illa, from Rumi", "The cart")
    2 => retie(tab, "Illa, from Rumi", "Fuego")
    3 => tab.click("Undo")
    else => tab.click("Start over")
  }

  expect has_notice(tab)
}

test "opening a corral, a refused move, a trial and a step that isn't kept never raise it" {
  set_time_limit(120s)
  tab = open_muted("/?wild=1")
  give(tab, "Fuego")
  give(open_muted("/?wild=2"), "Sami")
  tab.set_storage_full(true)
  tab.click("Undo")
  expect moves(tab) == "0 moves" and not has_notice(tab)

  tab.visit("/?corral=6")
  retie(tab, "the cart, from Inti", "Luna")
  give(tab, "Luna")
  expect moves(tab) == "0 moves" and not has_notice(tab)

  tab.set_storage_full(false)
  enter_workshop(tab)
  start_afresh(tab, "Copy")
  tab.set_storage_full(true)
  tab.click("Try it")
  give(tab, "Paco Paco")
  tab.click("Undo")
  expect moves(tab) == "1 move" and not has_notice(tab)
}

test "a game and its stars share one notice, and once it's dismissed stars still bring it back" {
  tab = open_muted("/?corral=1")
  tab.set_storage_full(true)
  give(tab, "Dolly Dolly")
  if each(false, true) { tab.click("Dismiss") }
  give(tab, "Dolly")
  expect has_notice(tab) and tab.count(css("button", text: "Dismiss")) == 1
}

test "a game doesn't bring back a notice that a draft raised, unless that went by itself" {
  tab = open_muted("/?corral=15")
  enter_workshop(tab)
  tab.set_storage_full(true)
  tab.click(spot(1, 2))
  was_dismissed = each(true, false)
  if was_dismissed { tab.click("Dismiss") }
  tab.set_storage_full(false)
  tab.click(spot(3, 2))
  expect not has_notice(tab)

  tab.back()
  tab.set_storage_full(true)
  give(tab, "Bruno")
  expect moves(tab) == "1 move" and has_notice(tab) == not was_dismissed
}

test "once it's dismissed, another corral's game doesn't bring it back" {
  tab = open_muted("/?corral=15")
  tab.set_storage_full(true)
  give(tab, "Bruno")
  tab.click("Dismiss")
  tab.click("Corrals")
  tab.click(css(".stop", showing: "The last straw"))
  give(tab, "Dolly")
  expect moves(tab) == "1 move" and not has_notice(tab)
}

test "a notice that goes by itself comes back with the next game that can't be saved" {
  tab = open_muted("/?corral=15")
  for is_full in [true, false, true] {
    tab.set_storage_full(is_full)
    give(tab, "Bruno")
    expect has_notice(tab) == is_full
  }

  tab.reload()
  expect moves(tab) == "2 moves"
}

test "a game doesn't bring back a notice that Mute raised" {
  tab = open_tab("/?corral=15")
  tab.set_storage_full(true)
  tab.click("Mute")
  expect has_notice(tab)
  tab.click("Dismiss")
  give(tab, "Bruno")
  expect moves(tab) == "1 move" and not has_notice(tab)
}

test "a game doesn't bring back a notice that stars raised" {
  tab = open_muted("/?corral=1")
  give(tab, "Dolly Dolly")
  tab.set_storage_full(true)
  give(tab, "Dolly")
  expect has_notice(tab)
  tab.click("Dismiss")
  tab.click("Next corral")
  give(tab, "Inca")
  expect moves(tab) == "1 move" and not has_notice(tab)
}
