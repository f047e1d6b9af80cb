// The notice that a game couldn't be saved.
import test_tabs { BrowserTab }
import ./playing { give, open_muted, shown }

with test_tabs

fn has_notice(tab: BrowserTab) -> Bool {
  tab.is_visible("Your changes couldn't be saved on this device.")
}

fn moves(tab: BrowserTab) -> Text { shown(tab, ".moves strong") }

test "a move that can't be saved raises the notice, which once dismissed stays away until a reload" {
  tab = open_muted("/?corral=15")
  give(tab, "Bruno")
  expect not has_notice(tab)
  tab.set_storage_full(true)
  give(tab, "Bruno")
  expect moves(tab) == "2 moves" and has_notice(tab)
  tab.click("Dismiss")
  give(tab, "Bruno")
  expect moves(tab) == "3 moves" and not has_notice(tab)

  tab.reload()
  expect moves(tab) == "1 move" and not has_notice(tab)
  give(tab, "Bruno")
  expect has_notice(tab)
}
