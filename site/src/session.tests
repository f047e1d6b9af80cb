import test_tabs { css, open_blank_tab, role, wait }
import ./playing { drawn_loads, give, open_muted, shown }

with test_tabs

test "a win is announced once the last sack has landed, and leads on to the next corral" {
  tab = open_muted("/")
  give(tab, "Dolly Dolly")
  tab.click("Dolly")
  expect not tab.is_visible("Ready for the trail!")
  wait(2s)
  expect tab.is_visible("Ready for the trail!") and tab.is_visible(role(:img, "3 of 3 stars"))

  tab.click("Next corral")
  expect shown(tab, "hgroup") == "Corral 2 of 16 One for each rope"
  expect shown(tab, ".moves") == "0 moves · par 4"
  expect drawn_loads(tab, "Inca Mango Pisco") == [1, 0, 0]

  tab.back()
  expect shown(tab, "h2") == "The last straw"
}

test "saved scores that can't be read count as none" {
  tab = open_blank_tab()
  tab.store(:local, "scores", "[oops")
  tab.visit("/")
  expect shown(tab, "h2") == "The last straw"
}

test "a sack that's shrugged to the cart is counted there" {
  tab = open_muted("/?corral=3")
  expect shown(tab, ".ledger") == "8 on llamas + 0 in the cart = 8 handed out"
  give(tab, "Kuzco Kuzco Kuzco")
  expect shown(tab, ".ledger") == "9 on llamas + 2 in the cart = 11 handed out"
  expect shown(tab, ".cart .count") == "Cart: 2" and tab.count(css(".cart .sack")) == 2
}

test "leaving in the middle of a cascade brings none of it along" {
  tab = open_muted("/")
  give(tab, "Dolly Dolly Dolly")
  tab.click("Next corral")
  for _ in 0..3 { tab.click("Inca") }
  wait(700ms)
  tab.back()
  expect tab.count(css(".flight, .outcry")) == 0
  wait(5s)
  expect drawn_loads(tab, "Dolly Paco") == [0, 0]
}

// The tests of the rules run as native code, and the page as JavaScript.
test "the page makes the same herd 4242 as wild.tests pins" {
  tab = open_muted("/?wild=4242")
  expect shown(tab, "hgroup") == "Wild herd 4242 Fuego's gang"
  expect shown(tab, ".moves") == "0 moves · par 5"

  names = ["Fuego", "Bolt", "Sami", "Puka", "Rumi"]
  expect names.map(name => tab.attribute(name, "aria-description") else "") == [
    "Has 0, wants 2, limit 2. Roped to Bolt. At the gate.",
    "Has 2, wants 2, limit 3. Roped to Fuego and Puka.",
    "Has 3, wants 3, limit 3. Roped to Rumi.",
    "Has 2, wants 2, limit 2. Roped to the cart, Rumi and Bolt.",
    "Has 1, wants 3, limit 3. Roped to the cart, Sami and Puka.",
  ]
}
