import test_tabs { css }
import ./making {
  description, empty_workshop, enter_workshop, has_par, opinion, ringed, rope, set, spot,
  workshop_with_copy,
}
import ./playing { give, open_muted, shown }

with test_tabs

test "the map leads to an empty field, where llamas are placed, roped and given loads" {
  tab = empty_workshop()
  expect shown(tab, "h2") == "The workshop" and tab.count(css(".vacancy")) == 9
  expect opinion(tab) == "There's nobody at the gate." and tab.is_disabled("Undo")

  tab.click(spot(1, 2))
  expect shown(tab, ".news") == "Change 1. Dolly is placed at column 1, row 2."
  tab.click(spot(3, 2))
  expect opinion(tab) == "Dolly and Paco have no rope path to the cart."
  tab.click("Cart")
  tab.click(spot(5, 2))
  expect shown(tab, ".news") == "Change 3. The cart is moved to column 5, row 2."
  rope(tab, "Dolly-Paco Paco-cart")
  expect shown(tab, ".news") == "Change 5. A rope is tied from Paco to the cart."
  expect tab.count(css(".rope")) == 2 and ringed(tab, "Dolly Paco").is_empty()

  set(tab, "Paco", "Limit", 4)
  set(tab, "Paco", "Starts with", 3)
  set(tab, "Paco", "Wants", 4)
  expect shown(tab, ".news") == "Change 8. Paco now starts with 3, wants 4, limit 4."
  expect description(tab, "Paco")
    == "It starts with 3, wants 4, limit 4."
      + " Roped to Dolly and the cart. At column 3, row 2. Beside Dolly and the cart."
  expect tab.count(css("[aria-label=Paco] .figure .sack")) == 3

  set(tab, "Paco", "Limit", 2)
  expect tab.value("Starts with") == "2" and tab.value("Wants") == "2"
}

test "the herder rings whoever the cart has left behind, and a llama takes its ropes with it" {
  tab = empty_workshop()
  for (column, row) in [(1, 2), (3, 2), (5, 2)] { tab.click(spot(column, row)) }
  rope(tab, "Dolly-Paco Paco-Inca Inca-cart")
  tab.click("Cart")
  tab.click("Paco")
  expect shown(tab, ".reply") == "That spot is taken. The cart needs an empty one."
  tab.click(spot(2, 1))
  expect opinion(tab) == "Inca has a rope that no longer reaches the cart."
  expect ringed(tab, "Dolly Paco Inca") == ["Inca"] and tab.count(css(".reply")) == 0

  tab.click("Llamas")
  tab.click("Dolly")
  tab.click("Remove Dolly")
  expect opinion(tab)
    == "There's nobody at the gate. Inca has a rope that no longer reaches the cart."
  expect tab.count(css(".rope")) == 2 and description(tab, "Paco").contains("Roped to Inca.")
}

test "a press with the wrong tool is answered, and is no change" {
  tab = workshop_with_copy(5)
  tab.click("The cart")
  expect shown(tab, ".reply") == "To move the cart, choose Cart first."
  tab.click("Ropes")
  tab.click(spot(5, 2))
  expect shown(tab, ".reply") == "There's nobody there to tie a rope to."
  expect shown(tab, ".news") == "Change 1. The draft is a copy of A new knot." and has_par(tab, 3)
}

test "Undo takes back each change, and the draft is kept as it's left" {
  tab = empty_workshop()
  for (column, row) in [(5, 2), (6, 1)] { tab.click(spot(column, row)) }
  rope(tab, "Dolly-Paco")
  set(tab, "Dolly", "Wants", 1)
  tab.click("Remove Dolly")
  tab.click("Undo")
  expect shown(tab, ".news") == "Change 5 is undone." and tab.count(css(".rope")) == 1
  tab.press("ctrl+z")
  tab.reload()
  expect description(tab, "Dolly").starts_with("It starts with 0, wants 0, limit 2. Roped to Paco.")
}

test "the game's keys do nothing to the game behind the workshop" {
  tab = open_muted("/?corral=1")
  give(tab, "Dolly Dolly")
  enter_workshop(tab)
  for key in ["ctrl+z", "r", "h"] { tab.press(key) }
  tab.back()
  expect shown(tab, ".moves") == "2 moves · par 3"
}

test "two tabs share the one draft, and neither's Undo erases the other's work" {
  (one, other) = (empty_workshop(), empty_workshop())
  one.click(spot(1, 2))
  other.click(spot(3, 2))
  expect one.is_visible("Paco") and one.is_disabled("Undo")
  other.click("Undo")
  expect one.is_visible("Dolly") and not one.is_visible("Paco") and other.is_disabled("Undo")
}

test "a saved draft that can't be read is an empty field" {
  tab = open_muted("/")
  tab.store(:local, "draft", each("[oops", `"AAAAAAAA"`, "7"))
  enter_workshop(tab)
  tab.click(spot(1, 2))
  expect tab.count(css(".vacancy")) == 8
}

test "if the browser won't save, a draft can still be made" {
  tab = empty_workshop()
  tab.set_storage_full(true)
  for (column, row) in [(1, 2), (3, 2), (5, 2)] { tab.click(spot(column, row)) }
  tab.click("Undo")
  expect opinion(tab) == "Dolly and Paco have no rope path to the cart."
}
