import test_tabs { css, open_tab, role, wait }
import ./playing { drawn_loads, follow_hints, give, hint, open_muted, retie, shown }

with test_tabs

test "Undo takes back a retying, and then a whole cascade" {
  tab = open_muted("/?corral=5")
  give(tab, "Dolly")
  retie(tab, "the cart, from Pisco", "Dolly")
  tab.click("Undo")
  expect tab.is_visible("Knot at the cart, from Pisco")
  expect drawn_loads(tab, "Dolly Pisco Yapa") == [2, 0, 1]

  tab.click("Undo")
  expect drawn_loads(tab, "Dolly Pisco Yapa") == [2, 0, 0]
  expect shown(tab, ".moves") == "0 moves · par 3" and tab.is_disabled("Undo")
}

test "a refused move leaves nothing to undo" {
  tab = open_muted("/?corral=6")
  retie(tab, "the cart, from Inti", "Luna")
  give(tab, "Luna")
  expect tab.is_disabled("Undo")
}

test "Undo in the middle of a cascade stops it, and drops a knot that's held" {
  tab = open_muted("/?corral=5")
  tab.click("Dolly")
  wait(400ms)
  tab.click("Knot at the cart, from Pisco")
  tab.click("Undo")
  expect tab.count(css(".flight, .outcry, .held")) == 0
  wait(5s)
  expect shown(tab, ".ledger") == "2 on llamas + 0 in the cart = 2 handed out"
}

test "Start over puts back the sacks and the ropes" {
  tab = open_muted("/?corral=5")
  start = tab.screen()
  retie(tab, "the cart, from Pisco", "Dolly")
  give(tab, "Dolly Dolly")
  tab.click("Start over")
  expect tab.screen() == start
    .replace("[Undo, disabled]", "[Undo]")
    .replace("0 moves ·", "Started over. Now at 0 moves.\n0 moves ·")
}

test "Undo takes back Start over, and a screen reader is told of each" {
  tab = open_muted("/?corral=1")
  give(tab, "Dolly Dolly")
  for _ in 0..2 { tab.press("r") }
  expect shown(tab, ".news") == "Started over. Now at 0 moves."
  give(tab, "Dolly")

  tab.click("Undo")
  expect shown(tab, ".news, .moves") == "Undone. Now at 0 moves. | 0 moves · par 3"
  tab.click("Undo")
  expect shown(tab, ".news, .moves") == "Undone. Now at 2 moves. | 2 moves · par 3"
  expect drawn_loads(tab, "Dolly Paco") == [2, 0]

  give(tab, "Dolly")
  expect shown(tab, ".moves") == "3 moves · par 3" and tab.is_visible(role(:img, "3 of 3 stars"))
}

test "taking back Start over restores the ropes, and the steps before it" {
  tab = open_muted("/?corral=5")
  give(tab, "Dolly")
  retie(tab, "the cart, from Pisco", "Dolly")
  tab.click("Start over")
  tab.click("Undo")
  expect tab.is_visible("Knot at Dolly, from Pisco")

  tab.click("Undo")
  expect shown(tab, ".news") == "Undone. Now at 1 move."
  tab.click("Undo")
  expect shown(tab, ".moves") == "0 moves · par 3" and tab.is_disabled("Undo")
}

test "at no moves, Start over does nothing, and Undo announces nothing" {
  tab = open_muted("/?corral=5")
  _ = hint(tab)
  before = tab.screen()
  tab.press("r")
  expect tab.screen() == before
  tab.press("ctrl+z")
  expect shown(tab, ".news") == ""
}

test "a hint doesn't count back past a Start over" {
  tab = open_muted("/?corral=2")
  give(tab, "Inca Inca")
  tab.click("Start over")
  retie(tab, "Pisco, from the cart", "Mango")
  expect hint(tab) == "For par, Undo 1 move, and ask me again."
}

test "the picture catches up with a player who presses very fast" {
  tab = open_muted("/?corral=5")
  for _ in 0..40 { tab.click("Dolly") }
  wait(15s)
  expect shown(tab, ".ledger") == "4 on llamas + 38 in the cart = 42 handed out"
}

test "a hint names a move and rings it on the board" {
  tab = open_muted("/?corral=5")
  expect hint(tab) == "I'd give Dolly a sack." and tab.name_of(css(".suggested")) == "Dolly"

  give(tab, "Dolly")
  expect hint(tab) == "I'd rope Pisco to Dolly instead of the cart."
  expect tab.name_of(css(".knot.suggested")) == "Knot at the cart, from Pisco"
  expect tab.name_of(css(".post.suggested")) == "Dolly"
}

test "once no ordinary move leads to par, a hint says how far to go back" {
  tab = open_muted("/?corral=5")
  give(tab, "Dolly Dolly Dolly Dolly")
  expect hint(tab) == "For par, Undo 3 moves, and ask me again."
}

test "a move that's made while the herder thinks calls the hint off" {
  tab = open_muted("/?corral=5")
  tab.click("Hint")
  give(tab, "Dolly")
  expect tab.count(css(".suggested")) == 0
}

test "following the hints loads every corral of the trail in par" {
  set_time_limit(120s)
  tab = open_muted("/?corral={each(1..=16)}")
  follow_hints(tab)
  expect shown(tab, ".verdict") == "Nobody could do it in fewer moves."
}
