// The notice that a game couldn't be saved.
import random
import test_tabs { BrowserTab, wait }
import ./playing { give, open_muted, retie, shown }
import ./rules/draft { Draft }
import ./rules/link { code_of }
import ./rules/trail { trail }

with test_tabs

fn has_notice(tab: BrowserTab) -> Bool {
  tab.is_visible("Your changes couldn't be saved on this device.")
}

fn moves(tab: BrowserTab) -> Text { shown(tab, ".moves strong") }

test "a move that can't be saved raises the notice, which once dismissed stays away until a reload" {
  tab = open_muted("/?corral=15")
  give(tab, "Bruno")
  expect not has_notice(tab)
  tab.set_storage_full(true)
  give(tab, "Bruno")
  expect moves(tab) == "2 moves" and has_notice(tab)
  tab.click("Dismiss")
  give(tab, "Bruno")
  expect moves(tab) == "3 moves" and not has_notice(tab)

  tab.reload()
  expect moves(tab) == "1 move" and not has_notice(tab)
  give(tab, "Bruno")
  expect has_notice(tab)
}

fn moves_on_opening(tab: BrowserTab, address: Str) -> Text {
  tab.visit(address)
  wait(1s)
  moves(tab)
}

// The knot is at the cart or at Dolly, in corral 5 or a copy of it.
fn move_piscos_rope(tab: BrowserTab) {
  if tab.is_visible("Knot at Dolly, from Pisco") {
    retie(tab, "Dolly, from Pisco", "The cart")
  } else {
    retie(tab, "the cart, from Pisco", "Dolly")
  }
}

test "whatever the step, the notice comes just when a game would be lost, until it's dismissed" {
  set_time_limit(120s)
  address: Text = each("/?corral=5", "/?made={code_of(Draft.copy_of(trail[4]))}")
  var rng = random.new(each(0..2))
  (tab, looker) = (open_muted(address), open_muted("/"))
  for _ in 0..8 {
    tab.set_storage_full(false)
    _ = moves_on_opening(tab, address)
    var was_dismissed = false
    for _ in 0..5 {
      (before, had_notice, is_full) = (moves(tab), has_notice(tab), rng.chance(0.5))
      tab.set_storage_full(is_full)
      match rng.below(6) {
        0 => tab.press("r")
        1 | 2 => tab.press("ctrl+z")
        3 => if tab.is_enabled("Hint") { move_piscos_rope(tab) }
        else => tab.press_in("Dolly", "enter")
      }

      is_kept = moves_on_opening(looker, address)
        == (if tab.is_enabled("Hint") { moves(tab) } else { "0 moves" })
      if moves(tab) == before or was_dismissed {
        expect has_notice(tab) == had_notice
      } else if not is_kept or not is_full {
        expect has_notice(tab) == not is_kept
      }

      if has_notice(tab) and rng.chance(0.3) {
        tab.click("Dismiss")
        was_dismissed = true
      }
    }
  }
}
