import test_tabs { css, open_tab, role, wait }
import ./playing { board_button, drawn_loads, give, open_muted, retie, shown }

with test_tabs

test "the page opens on the first corral" {
  tab = open_muted("/")
  expect shown(tab, ".request") == "Dolly wants 2 | Paco wants 1"
  expect tab.count(css(".missing-sack")) == 3 and tab.count(css(".slot")) == 4
  expect shown(tab, ".moves") == "0 moves · par 3"
  expect tab.attribute("Paco", "aria-description")
    == "Has 0, wants 1, limit 2. Roped to Dolly and the cart."
}

test "the example in README.md goes as it's told" {
  tab = open_muted("/?corral=5")
  expect shown(tab, "h2, .moves") == "A new knot | 0 moves · par 3"
  give(tab, "Dolly")
  expect drawn_loads(tab, "Dolly Pisco Yapa") == [2, 0, 1]
  retie(tab, "the cart, from Pisco", "Dolly")
  give(tab, "Dolly")
  expect drawn_loads(tab, "Dolly Pisco Yapa") == [1, 1, 2]
  expect tab.is_visible("Ready for the trail!") and tab.is_visible(role(:img, "3 of 3 stars"))
}

test "a llama carries sacks up to its limit, and then shrugs one onto its neighbor" {
  tab = open_muted("/")
  give(tab, "Dolly Dolly")
  expect drawn_loads(tab, "Dolly Paco") == [2, 0]
  expect shown(tab, ".request") == "Dolly has 2 ✓ | Paco wants 1"
  expect tab.count(css(".tag .sack")) == 2 and tab.count(css(".slot")) == 2

  give(tab, "Dolly")
  expect drawn_loads(tab, "Dolly Paco") == [2, 1]
  expect shown(tab, ".ledger") == "3 on llamas + 0 in the cart = 3 handed out"
  expect shown(tab, ".news") == "Move 3. Dolly got a sack. Dolly shrugged."
}

// A screen reader only reads the news out when its text changes.
test "a second sack for the same llama is news too" {
  tab = open_muted("/")
  give(tab, "Dolly")
  first = shown(tab, ".news")
  give(tab, "Dolly")
  expect shown(tab, ".news") != first and tab.has_text(css(".news"), "Dolly got a sack.")
}

type Presses = List<u8> where it.size <= 12

test "every move is news, whatever came before it" (presses: Presses) {
  set_time_limit(120s)
  tab = open_muted("/?corral=4")
  for choice in presses {
    (moves, news) = (shown(tab, ".moves"), shown(tab, ".news"))
    tab.press_in(board_button(tab, choice), "enter")
    if shown(tab, ".moves") == moves { continue }
    expect shown(tab, ".news") != news and shown(tab, ".news") != ""
  }
}

test "pressing a llama that's out of reach costs nothing, and the herder says why" {
  tab = open_muted("/")
  give(tab, "Paco")
  expect shown(tab, ".remark") == "I can't reach Paco from the gate, only Dolly."
  expect shown(tab, ".moves") == "0 moves · par 3"
}

test "with two llamas at the gate, the herder names both" {
  tab = open_muted("/?corral=4")
  give(tab, "Suri")
  expect shown(tab, ".remark") == "I can't reach Suri from the gate, only Quinoa and Rocco."
}

test "a press too many can't spoil a herd that's ready" {
  tab = open_muted("/")
  give(tab, "Dolly Dolly Dolly Dolly")
  expect shown(tab, ".moves") == "3 moves · par 3"
}

test "Enter and Space each add a sack" {
  tab = open_muted("/")
  tab.press_in("Dolly", "enter")
  tab.press("space")
  expect shown(tab, ".moves") == "2 moves · par 3"
}

test "the shortcuts do what the help says" {
  tab = open_muted("/")
  give(tab, "Dolly Dolly")
  tab.press("ctrl+z")
  expect shown(tab, ".moves") == "1 move · par 3"
  tab.press("r")
  expect shown(tab, ".moves") == "0 moves · par 3"
  tab.press("h")
  wait(1s)
  expect shown(tab, ".remark") == "I'd give Dolly a sack."
  tab.press("c")
  expect tab.is_visible(role(:dialog, "The trail"))
}

test "keys that are pressed over the help leave the game alone" {
  tab = open_muted("/")
  give(tab, "Dolly")
  tab.click("How to play")
  expect tab.is_visible("Overdo it")
  tab.press("r")
  tab.press("escape")
  expect not tab.is_visible("Overdo it") and shown(tab, ".moves") == "1 move · par 3"
}

test "the sound stays off after a reload" {
  tab = open_tab("/")
  tab.click("Mute")
  tab.reload()
  expect tab.is_visible("Unmute")
}

test "a long cascade and a win play through with the sound on" {
  set_time_limit(120s)
  tab = open_tab("/?corral=3")
  give(tab, "Kuzco Kuzco Kuzco")
  expect tab.is_visible("Ready for the trail!")
}

test "the game fits the window, and the corral holds still whatever the herder says" {
  set_time_limit(120s)
  tab = open_muted("/?corral=5")
  (width, height) = each((1280, 720), (900, 700), (375, 667), (800, 380))
  tab.resize(width, height)
  board = tab.bounding_box(css(".board"))
  button = tab.bounding_box("Hint")
  expect button.y + button.height <= F64(height) and not tab.overflows_horizontally(css("html"))

  give(tab, "Yapa")
  expect tab.bounding_box(css(".board")) == board
}
