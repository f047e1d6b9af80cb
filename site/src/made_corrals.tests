// Links, and the corrals that they open.
import test_tabs { BrowserTab, css, role, wait }
import ./making {
  copied_link, description, empty_workshop, enter_workshop, has_par, link_to, open_link, opinion,
  rope, spot, start_afresh, want, workshop_with_copy,
}
import ./playing {
  board_button, follow_hints, give, hint, moves, moves_on_opening, open_muted, retie, shown,
  stars_on_map,
}
import ./rules/draft { Draft }
import ./rules/title { Title }
import ./rules/trail { trail }

with test_tabs

fn copy_titled(number: Int, title: Title) -> Draft {
  var draft = Draft.copy_of(trail[number - 1])
  draft.retitle(title)
  draft
}

fn opened(address: Str) -> BrowserTab {
  tab = open_muted(address)
  wait(1s)
  tab
}

test "a link opens its corral, which is marked as made by a player and plays by the rules" {
  tab = opened(link_to(copy_titled(5, "Mine")))
  expect shown(tab, "hgroup") == "Made by a player Mine" and tab.title().starts_with("Mine")
  expect shown(tab, ".moves") == "0 moves · par 3"
  give(tab, "Dolly Dolly Dolly Dolly")
  expect hint(tab) == "For par, Undo 3 moves, and ask me again."
  for _ in 0..3 { tab.click("Undo") }
  follow_hints(tab)
  expect tab.is_visible(role(:img, "3 of 3 stars")) and tab.stored(:local, "scores") is none
}

test "no puzzle is shown or played until the link's corral has been judged" {
  tab = open_muted("/?corral=1")
  give(tab, "Dolly")
  tab.visit(link_to(copy_titled(5, "Mine")))
  expect tab.is_visible("Let me look this corral over…") and tab.count(css(".board")) == 0
  tab.press("r")
  expect moves_on_opening(tab, "/?corral=1") == "1 move"
}

test "the made corral that's kept is the last that a move was made in, besides the wild herd" {
  (one, other) = (link_to(copy_titled(5, "One")), link_to(copy_titled(5, "Other")))
  tab = open_muted("/?wild=1")
  tab.click(board_button(tab, 0))
  expect moves_on_opening(tab, one) == "0 moves"
  retie(tab, "the cart, from Pisco", "Dolly")
  expect moves_on_opening(tab, other) == "0 moves"
  expect moves_on_opening(tab, one) == "1 move" and tab.is_visible("Knot at Dolly, from Pisco")

  // Going back in the first isn't a move, so it doesn't take the place back.
  give(opened(other), "Dolly Dolly")
  tab.click(each("Undo", "Start over"))
  expect moves_on_opening(tab, one) == "0 moves" and moves_on_opening(tab, other) == "2 moves"
  expect moves_on_opening(tab, "/?wild=1") == "1 move"
  expect moves_on_opening(tab, "/?corral=5") == "0 moves" and stars_on_map(tab) == "0 of 48 stars"
}

test "a link that can't be read, or whose corral wouldn't get one, says so and offers the trail" {
  var draft = Draft.copy_of(trail[0])
  address = match each(0..7) {
    0 => "/?made="
    1 => "/?made=%F0%9F%A6&corral=3"
    2 => link_to(Draft.empty(:one_spot))
    3 => {
      _ = draft.toggle_rope(:llama(1), :cart)
      link_to(draft)
    }
    4 => {
      draft.set_loads(0, 2, 0, 1)
      link_to(draft)
    }
    5 => {
      for at in 0..2 { draft.set_loads(at, 2, 0, 0) }
      link_to(draft)
    }
    else => link_to(draft) + "A"
  }

  tab = opened(address)
  expect tab.has_text(role(:alert), "This link is damaged") and tab.count(css(".board")) == 0
  tab.click("Go to the trail")
  expect shown(tab, "hgroup") == "Corral 1 of 16 The last straw"
}

test "a link that was sent with a blank title is headed My corral, and keeps its game" {
  code = "z2pM74TxE2wtA0So6qMCiEXIo8H4rwLB-K8AwKjqwfivAcCo6sH4rwJDICAgowWOEIsh3zB41e7rAgFFRG9sbHmC"
    + "3yd1WQABAgABRVBpc2Nvgt8ndVkBAAEAAkRZYXBhgt8ndVkBAgKC3yd1WQIB"
  tab = open_muted("/")
  tab.store(:local, "made game", "\{\"made\":\"{code}\",\"moves\":[\{\"add_sack\":0}]}")
  expect moves_on_opening(tab, "/?made={code}") == "1 move" and tab.address() == "/?made={code}"
  expect shown(tab, ".moves") == "1 move · par 3"
  expect shown(tab, "h2") == "My corral" and tab.title() == "My corral · One Sack Too Many"
}

test "a corral that's made on an empty field opens in a friend's browser, and is won there" {
  tab = empty_workshop()
  for column in [1, 3] { tab.click(spot(column, 2)) }
  tab.click("Cart")
  tab.click(spot(5, 2))
  rope(tab, "Dolly-Paco Paco-cart")
  want(tab, "Dolly Paco", [2, 2])
  expect has_par(tab, 4)

  friend = open_muted(copied_link(tab), browser: "friend")
  wait(1s)
  expect shown(tab, ".reply") == "Copied."
  expect shown(friend, "hgroup") == "Made by a player My corral"
  expect shown(friend, ".moves") == "0 moves · par 4"
  expect ["Dolly", "Paco", "The cart"].map(name => friend.attribute(name, "transform") else "")
    == ["translate(345 290)", "translate(595 290)", "translate(845 290)"]
  expect description(friend, "Dolly") == "Has 0, wants 2, limit 2. Roped to Paco. At the gate."
  expect description(friend, "Paco") == "Has 0, wants 2, limit 2. Roped to Dolly and the cart."

  give(friend, "Dolly Dolly Dolly Dolly")
  expect friend.is_visible(role(:img, "3 of 3 stars"))
  expect shown(friend, ".ledger") == "4 on llamas + 0 in the cart = 4 handed out"

  friend.click("Make a corral")
  expect opinion(friend) == "There's nobody at the gate."
  friend.reload()
  wait(1s)
  start_afresh(friend, "Copy “My corral”")
  expect has_par(friend, 4)
}

test "a made corral with a title from the trail touches no other game, and earns no stars" {
  tab = open_muted("/?corral=1")
  give(tab, "Dolly")
  tab.visit("/?wild=1")
  tab.click(board_button(tab, 0))
  tab.visit("/?corral=5")
  enter_workshop(tab)
  start_afresh(tab, "Copy")
  tab.type("Title", "The last straw")
  open_link(tab)
  expect shown(tab, "h2") == "The last straw" and shown(tab, ".moves") == "0 moves · par 3"

  give(tab, "Dolly")
  tab.reload()
  wait(1s)
  expect shown(tab, ".moves") == "1 move · par 3"
  retie(tab, "the cart, from Pisco", "Dolly")
  give(tab, "Dolly")
  expect tab.is_visible(role(:img, "3 of 3 stars")) and stars_on_map(tab) == "0 of 48 stars"
  for address in ["/?corral=1", "/?wild=1"] {
    tab.visit(address)
    expect moves(tab) == "1 move"
  }
}

test "a title comes through a link as it is, and a link that's cut short opens nothing" {
  set_time_limit(120s)
  title = "<b>Ñu & 🦙?#%"
  tab = workshop_with_copy(5)
  tab.type("Title", title)
  (link, draft) = (copied_link(tab), tab.stored(:local, "draft"))
  tab.visit(link)
  wait(1s)
  expect shown(tab, "h2") == title and tab.count(css("b")) == 0

  // rules/link.tests cuts codes at every letter.
  for size in ["/?made=".size, 8, 11, 40, 99, link.size - 4, link.size - 2, link.size - 1] {
    tab.visit(link[..size])
    wait(1s)
    expect tab.has_text(role(:alert), "This link is damaged") and tab.is_visible("Go to the trail")
    expect tab.count(css(".board")) == 0
  }

  enter_workshop(tab)
  expect tab.stored(:local, "draft") == draft and tab.value("Title") == title and has_par(tab, 3)
}
