// Second thoughts about a rope, as a player meets them.
import test_tabs { BrowserTab, css, role, wait }
import ./making { copied_link, enter_workshop, start_afresh }
import ./playing { drawn_loads, give, hint, moves, open_muted, retie, shown, stars_on_map }

with test_tabs

const no_charge = "Second thoughts? I won't charge you for the correction."

test "a correction is free, the herder and a screen reader say so, and par still earns three stars" {
  tab = open_muted("/?corral=6")
  give(tab, "Paco Paco")
  retie(tab, "Inti, from Mote", "The cart")
  expect moves(tab) == "3 moves" and shown(tab, ".remark") != no_charge
  retie(tab, "the cart, from Mote", "Luna")
  expect moves(tab) == "3 moves" and shown(tab, ".remark") == no_charge
  expect shown(tab, ".news")
    == "No charge for the correction. The rope is now tied to Luna. Now at 3 moves."

  give(tab, "Paco")
  expect moves(tab) == "4 moves" and tab.is_visible(role(:img, "3 of 3 stars"))
  expect stars_on_map(tab) == "3 of 48 stars"
}

test "a rope can be corrected again and again, and one Undo takes it all back" {
  tab = open_muted("/?corral=5")
  give(tab, "Dolly")
  for (from, to) in [("Yapa", "Pisco"), ("Pisco", "The cart"), ("the cart", "Pisco")] {
    retie(tab, "{from}, from Dolly", to)
    expect moves(tab) == "2 moves"
  }

  tab.click("Undo")
  expect moves(tab) == "1 move" and tab.is_visible("Knot at Yapa, from Dolly")
  expect drawn_loads(tab, "Dolly Pisco Yapa") == [2, 0, 1]
}

test "a rope that goes back where it was is no move at all" {
  tab = open_muted("/?corral=5")
  give(tab, "Dolly")
  retie(tab, "the cart, from Pisco", "Dolly")
  retie(tab, "Dolly, from Pisco", "The cart")
  expect shown(tab, ".remark") == no_charge
  expect shown(tab, ".news")
    == "No charge for the correction. The rope is back where it was. Now at 1 move."
  if each(false, true) { tab.reload() }
  expect moves(tab) == "1 move" and hint(tab) == "I'd rope Pisco to Dolly instead of the cart."

  tab.click("Undo")
  expect moves(tab) == "0 moves" and drawn_loads(tab, "Dolly Pisco Yapa") == [2, 0, 0]
}

test "a rope can be put back after a visit to the workshop" {
  tab = open_muted("/?corral=5")
  give(tab, "Dolly")
  retie(tab, "the cart, from Pisco", "Dolly")
  enter_workshop(tab)
  tab.back()
  retie(tab, "Dolly, from Pisco", "The cart")
  expect moves(tab) == "1 move"
  expect shown(tab, ".news")
    == "No charge for the correction. The rope is back where it was. Now at 1 move."
}

test "a sack or another rope in between makes an ordinary move, unless it's undone" {
  tab = open_muted("/?corral=6")
  retie(tab, "Inti, from Mote", "The cart")
  give(tab, "Paco")
  retie(tab, "the cart, from Mote", "Luna")
  expect moves(tab) == "3 moves"

  for _ in 0..2 { tab.click("Undo") }
  retie(tab, "the cart, from Mote", "Luna")
  expect moves(tab) == "1 move"

  tab.click("Start over")
  retie(tab, "Inti, from Mote", "The cart")
  retie(tab, "Paco, from Inti", "Luna")
  retie(tab, "the cart, from Mote", "Luna")
  expect moves(tab) == "3 moves"
}

test "a rope can still be corrected after a refusal" {
  tab = open_muted("/?corral=11")
  retie(tab, "Lucho, from the cart", "Paco")
  retie(tab, "Paco, from the cart", "Dolly")
  expect shown(tab, ".remark")
    == "No! That would leave Lucho and Paco with no rope path to the cart."
  expect moves(tab) == "1 move"
  retie(tab, "Paco, from the cart", "Lucho")
  expect moves(tab) == "0 moves" and tab.is_disabled("Undo")
}

test "a wild herd's rope can be corrected after a reload, and the correction is kept" {
  tab = open_muted("/?wild=1")
  retie(tab, "Fuego, from Rumi", "Illa")
  tab.reload()
  retie(tab, "Illa, from Rumi", "The cart")
  expect moves(tab) == "1 move"
  tab.reload()
  expect moves(tab) == "1 move" and tab.is_visible("Knot at the cart, from Rumi")
}

test "a correction is free in a trial and in a made corral" {
  set_time_limit(120s)
  tab = open_muted("/?wild=1")
  enter_workshop(tab)
  start_afresh(tab, "Copy")
  is_trial = each(true, false)
  if is_trial { tab.click("Try it") } else { tab.visit(copied_link(tab)) }
  wait(1s)
  retie(tab, "Fuego, from Rumi", "Illa")
  retie(tab, "Illa, from Rumi", "The cart")
  expect moves(tab) == "1 move" and shown(tab, ".remark") == no_charge
  expect tab.is_visible("Want these loads") == is_trial and tab.stored(:local, "wild game") is none

  tab.reload()
  wait(1s)
  expect moves(tab) == (if is_trial { "0 moves" } else { "1 move" })
}

test "a game that was saved with two retyings of one rope keeps both" {
  tab = open_muted("/")
  first = `{"retie":{"rope":2,"from":{"llama":2},"to":"cart"}}`
  second = `{"retie":{"rope":2,"from":"cart","to":{"llama":1}}}`
  tab.store(:local, "game/Nobody left behind", "\{\"moves\":[{first},{second}]}")
  tab.visit("/?corral=6")
  expect moves(tab) == "2 moves"

  // Only the second is the last move, so this doesn't cancel the first.
  if each(false, true) { retie(tab, "Luna, from Mote", "Inti") }
  expect moves(tab) == "2 moves"
  tab.click("Undo")
  expect moves(tab) == "1 move" and tab.is_visible("Knot at the cart, from Mote")
}

test "a correction can move the other knot, if the rope is left with an end that it had" {
  tab = open_muted("/?corral=12")
  retie(tab, "the cart, from Bruno", "Mango")
  retie(tab, "Bruno, from Mango", "The cart")
  if each(false, true) { tab.reload() }
  expect moves(tab) == "1 move" and tab.is_visible("Knot at the cart, from Mango")

  retie(tab, "Mango, from the cart", "Bruno")
  expect moves(tab) == "0 moves" and tab.is_disabled("Undo")
}

test "moving both ends of a rope is two moves, or else this would beat par" {
  tab = open_muted("/?wild=1")
  give(tab, "Illa")
  retie(tab, "Fuego, from the cart", "Rumi")
  retie(tab, "the cart, from Rumi", "Illa")
  expect shown(tab, ".news") == "Move 3. The rope is now tied to Illa."
  give(tab, "Illa Illa")
  expect shown(tab, ".moves") == "5 moves · par 5"
  expect shown(tab, ".verdict") == "Nobody could do it in fewer moves."
}

test "a correction leaves Start over to be taken back, and works after that" {
  tab = open_muted("/?corral=5")
  retie(tab, "Yapa, from Dolly", "Pisco")
  tab.click("Start over")
  retie(tab, "Yapa, from Dolly", "The cart")
  retie(tab, "the cart, from Dolly", "Yapa")
  expect moves(tab) == "0 moves"
  tab.click("Undo")
  retie(tab, "Pisco, from Dolly", "The cart")
  expect moves(tab) == "1 move"
  tab.click("Undo")
  expect moves(tab) == "0 moves" and tab.is_disabled("Undo")
}

test "a correction takes the place of another wild herd's game, unless it puts the rope back" {
  (one, other) = (open_muted("/?wild=1"), open_muted("/?wild=2"))
  retie(one, "Fuego, from Rumi", "Illa")
  give(other, "Sami Sami")
  (to, left, other_left) = each(("The cart", "1 move", "0 moves"), ("Fuego", "0 moves", "2 moves"))
  retie(one, "Illa, from Rumi", to)
  expect moves(one) == left
  for tab in [one, other] { tab.reload() }
  expect moves(one) == left and moves(other) == other_left
}

fn made_from(address: Str) -> BrowserTab {
  tab = open_muted(address)
  enter_workshop(tab)
  start_afresh(tab, "Copy")
  tab.visit(copied_link(tab))
  wait(1s)
  tab
}

test "putting a rope back spares another made corral's game, even if it leaves a move" {
  set_time_limit(120s)
  (one, other) = (made_from("/?wild=1"), made_from("/?corral=5"))
  give(one, "Fuego")
  retie(one, "Fuego, from Rumi", "Illa")
  give(other, "Dolly")
  retie(one, "Illa, from Rumi", "Fuego")
  expect moves(one) == "1 move"
  for tab in [one, other] { tab.reload() }
  wait(1s)
  expect moves(one) == "0 moves" and moves(other) == "1 move"
}

test "a hint doesn't give up on a par that a correction would reach" {
  tab = open_muted("/?corral=6")
  give(tab, "Paco Paco")
  retie(tab, "Inti, from Mote", "The cart")
  expect hint(tab) == "For par, Undo 1 move, and ask me again."
  retie(tab, "the cart, from Mote", "Luna")
  expect hint(tab) == "I'd give Paco a sack."

  tab.click("Start over")
  give(tab, "Paco Paco Paco")
  retie(tab, "Inti, from Mote", "The cart")
  expect hint(tab) == "For par, Undo 2 moves, and ask me again."
}

test "How to play tells of corrections" {
  tab = open_muted("/")
  tab.click("How to play")
  expect tab.has_text(css(".help"), "Retying the rope that you've just retied is a free correction")
}
