import test_tabs { BrowserTab, css, role, wait }
import ./making {
  copied_link, description, empty_workshop, enter_workshop, has_link, opinion, ringed, rope, set,
  spot, start_afresh, want, workshop_with_copy,
}
import ./playing { board_button, follow_hints, give, moves, open_muted, retie, shown, stars_on_map }

with test_tabs

fn open_link(tab: BrowserTab) {
  wait(1s)
  tab.click("Open link")
  wait(1s)
}

fn has_par(tab: BrowserTab, par: Int) -> Bool { opinion(tab).starts_with("Par is {par}.") }

fn has_no_way(tab: BrowserTab) -> Bool {
  opinion(tab).starts_with("There's no way in 12 moves or fewer.")
}

test "a corral that's made on an empty field opens in a friend's browser, and is won there" {
  tab = empty_workshop()
  for column in [1, 3] { tab.click(spot(column, 2)) }
  tab.click("Cart")
  tab.click(spot(5, 2))
  rope(tab, "Dolly-Paco Paco-cart")
  want(tab, "Dolly Paco", [2, 2])
  expect has_par(tab, 4)

  friend = open_muted(copied_link(tab), browser: "friend")
  wait(1s)
  expect shown(tab, ".reply") == "Copied."
  expect shown(friend, "hgroup") == "Made by a player My corral"
  expect shown(friend, ".moves") == "0 moves · par 4"
  expect ["Dolly", "Paco", "The cart"].map(name => friend.attribute(name, "transform") else "")
    == ["translate(345 290)", "translate(595 290)", "translate(845 290)"]
  expect description(friend, "Dolly") == "Has 0, wants 2, limit 2. Roped to Paco. At the gate."
  expect description(friend, "Paco") == "Has 0, wants 2, limit 2. Roped to Dolly and the cart."

  give(friend, "Dolly Dolly Dolly Dolly")
  expect friend.is_visible(role(:img, "3 of 3 stars"))
  expect shown(friend, ".ledger") == "4 on llamas + 0 in the cart = 4 handed out"

  friend.click("Make a corral")
  expect opinion(friend) == "There's nobody at the gate."
  friend.reload()
  wait(1s)
  start_afresh(friend, "Copy “My corral”")
  expect has_par(friend, 4)
}

test "a draft with no way, or that's already loaded, gets no link" {
  tab = workshop_with_copy(1)
  expect has_par(tab, 3) and has_link(tab)
  want(tab, "Dolly Paco", [1, 1])
  expect has_no_way(tab) and not has_link(tab) and tab.is_enabled("Try it")
  want(tab, "Dolly Paco", [0, 0])
  expect opinion(tab).starts_with("It's already loaded.") and not has_link(tab)
  expect tab.is_enabled("Try it")
}

test "a draft with a fault has its llamas named and ringed, and gets no link" {
  tab = workshop_with_copy(5)
  rope(tab, "Pisco-Yapa")
  expect shown(tab, ".reply")
    == "A rope won't reach from Pisco to Yapa, since they aren't neighbors."
  expect tab.count(css(".rope")) == 3

  rope(tab, "Yapa-cart")
  for _ in 0..2 {
    expect opinion(tab) == "Dolly and Yapa have no rope path to the cart."
    expect ringed(tab, "Dolly Pisco Yapa") == ["Dolly", "Yapa"] and not has_link(tab)
    expect tab.is_disabled("Try it")
    tab.reload()
  }

  rope(tab, "Yapa-cart")
  expect has_par(tab, 3)
  rope(tab, "Dolly-Pisco Dolly-cart")
  set(tab, "Dolly", "Limit", 1)
  expect tab.value("Starts with") == "1" and opinion(tab).starts_with("Dolly has too many ropes.")
  expect ringed(tab, "Dolly Pisco Yapa") == ["Dolly"]
}

test "a par of 12 can be won by its hints, and 13 moves is no way" {
  set_time_limit(120s)
  tab = workshop_with_copy(9)
  want(tab, "Inca Yapa Mote Killa Oca Lucho", [0, 1, 2, 2, 1, 2])
  expect has_par(tab, 12)
  open_link(tab)
  follow_hints(tab)
  expect shown(tab, ".moves") == "12 moves · par 12" and tab.is_visible("Ready for the trail!")

  tab.click("Make a corral")
  want(tab, "Inca Yapa Mote Killa Oca Lucho", [2, 0, 1, 1, 1, 2])
  expect has_no_way(tab)
}

const caravan = "Dolly Paco Inca Luna Tito Kuzco Bruno Suri Mango Yapa"

test "corral 16 is too tangled if nobody wants a sack" {
  set_time_limit(120s)
  tab = workshop_with_copy(16)
  expect has_par(tab, 5)
  want(tab, caravan, [0; 10])
  expect opinion(tab).starts_with("It's too tangled") and not has_link(tab)
}

test "a verdict that's overtaken by a change never shows" {
  set_time_limit(120s)
  tab = workshop_with_copy(16)
  expect has_par(tab, 5)
  want(tab, caravan, [0; 10])

  // He pauses for 200 ms, and a test's worker then takes 10.
  wait(each(100ms, 205ms))
  expect shown(tab, ".opinion") == "Let me think…" and tab.is_disabled("Copy link")
  start_afresh(tab, "Copy")
  always(() => not shown(tab, ".opinion").contains("tangled"), () => wait(30s))
  expect has_par(tab, 5)
}

test "a made corral with a title from the trail touches no other game, and earns no stars" {
  tab = open_muted("/?corral=1")
  give(tab, "Dolly")
  tab.visit("/?wild=1")
  tab.click(board_button(tab, 0))
  tab.visit("/?corral=5")
  enter_workshop(tab)
  start_afresh(tab, "Copy")
  tab.type("Title", "The last straw")
  open_link(tab)
  expect shown(tab, "h2") == "The last straw" and shown(tab, ".moves") == "0 moves · par 3"

  give(tab, "Dolly")
  tab.reload()
  wait(1s)
  expect shown(tab, ".moves") == "1 move · par 3"
  retie(tab, "the cart, from Pisco", "Dolly")
  give(tab, "Dolly")
  expect tab.is_visible(role(:img, "3 of 3 stars")) and stars_on_map(tab) == "0 of 48 stars"
  for address in ["/?corral=1", "/?wild=1"] {
    tab.visit(address)
    expect moves(tab) == "1 move"
  }
}

test "a title comes through a link as it is, and a link that's cut short opens nothing" {
  set_time_limit(120s)
  title = "<b>Ñu & 🦙?#%"
  tab = workshop_with_copy(5)
  tab.type("Title", title)
  (link, draft) = (copied_link(tab), tab.stored(:local, "draft"))
  tab.visit(link)
  wait(1s)
  expect shown(tab, "h2") == title and tab.count(css("b")) == 0

  // rules/link.tests cuts codes at every letter.
  for size in ["/?made=".size, 8, 11, 40, 99, link.size - 4, link.size - 2, link.size - 1] {
    tab.visit(link[..size])
    wait(1s)
    expect tab.has_text(role(:alert), "This link is damaged") and tab.is_visible("Go to the trail")
    expect tab.count(css(".board")) == 0
  }

  enter_workshop(tab)
  expect tab.stored(:local, "draft") == draft and tab.value("Title") == title and has_par(tab, 3)
}
