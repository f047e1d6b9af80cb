import random
import test_tabs { BrowserTab, css, role, wait }
import ./making { link_to }
import ./playing {
  board_button, drawn_loads, follow_hints, give, hint, moves, moves_on_opening, open_muted, retie,
  shown, stars_on_map,
}
import ./rules/draft { Draft }
import ./rules/wild { wild_herd }

with test_tabs

fn choose(tab: BrowserTab, title: Str) {
  tab.click("Corrals")
  tab.click(css(".stop", showing: title))
}

fn two_moves_into_corral_5() -> BrowserTab {
  tab = open_muted("/?corral=5")
  give(tab, "Dolly")
  retie(tab, "the cart, from Pisco", "Dolly")
  tab
}

test "a game outlasts a look at another corral, Back and a reload" {
  tab = two_moves_into_corral_5()
  choose(tab, "The last straw")
  give(tab, "Dolly")
  tab.back()
  if each(true, false) { tab.reload() }
  expect moves(tab) == "2 moves" and drawn_loads(tab, "Dolly Pisco Yapa") == [2, 0, 1]
  expect tab.is_visible("Knot at Dolly, from Pisco")
  expect shown(tab, ".ledger") == "3 on llamas + 0 in the cart = 3 handed out"

  tab.click("Undo")
  expect moves(tab) == "1 move" and tab.is_visible("Knot at the cart, from Pisco")
  choose(tab, "The last straw")
  expect moves(tab) == "1 move" and drawn_loads(tab, "Dolly Paco") == [1, 0]
  expect moves_on_opening(tab, "/?corral=5") == "1 move"
}

// Players have games saved like this, so a later version has to read it.
test "what's saved is each move, under the corral's title" {
  expect two_moves_into_corral_5().stored(:local, "game/A new knot")
    == `{"moves":[{"add_sack":0},{"retie":{"rope":1,"from":"cart","to":{"llama":0}}}]}`
}

test "hints go on after a reload, and a game that's won isn't kept" {
  tab = two_moves_into_corral_5()
  tab.reload()
  expect hint(tab) == "I'd give Dolly a sack."
  give(tab, "Dolly")
  expect tab.is_visible(role(:img, "3 of 3 stars"))
  tab.reload()
  expect moves(tab) == "0 moves" and stars_on_map(tab) == "3 of 48 stars"
}

test "a game that was left in a cascade opens with it finished, and a hint can count back" {
  tab = open_muted("/?corral=5")
  for _ in 0..4 { tab.click("Dolly") }
  tab.reload()
  expect shown(tab, ".ledger") == "4 on llamas + 2 in the cart = 6 handed out"
  expect tab.count(css(".flight, .outcry")) == 0
  expect hint(tab) == "For par, Undo 3 moves, and ask me again."
}

test "a win that's undone is an unfinished game again, and keeps its stars" {
  tab = open_muted("/?corral=1")
  give(tab, "Dolly Dolly Dolly")
  tab.click("Undo")
  tab.reload()
  expect moves(tab) == "2 moves" and stars_on_map(tab) == "3 of 48 stars"
}

test "Start over is final once the player reloads or leaves, unless it was taken back" {
  tab = open_muted("/?corral=1")
  give(tab, "Dolly Dolly")
  tab.click("Start over")
  is_taken_back = each(false, true)
  if is_taken_back { tab.click("Undo") }
  if each(false, true) {
    tab.reload()
  } else {
    choose(tab, "A new knot")
    tab.back()
  }

  expect moves(tab) == (if is_taken_back { "2 moves" } else { "0 moves" })
  expect tab.is_enabled("Undo") == is_taken_back
}

test "the wild herd that's kept is the last that a move was made in" {
  tab = open_muted("/?wild=1")
  tab.click(board_button(tab, 0))
  expect moves_on_opening(tab, "/?wild=2") == "0 moves"
  expect moves_on_opening(tab, "/?wild=1") == "1 move"

  tab.visit("/?wild=2")
  tab.click(board_button(tab, 0))
  expect moves_on_opening(tab, "/?wild=1") == "0 moves"
  expect moves_on_opening(tab, "/?wild=2") == "1 move"
}

test "a wild herd that's won opens at no moves" {
  tab = open_muted("/?wild=1")
  follow_hints(tab)
  expect moves_on_opening(tab, "/?wild=1") == "0 moves"
}

test "going back in a wild herd is kept, unless a move has been made in another since" {
  (one, other) = (open_muted("/?wild=4242"), open_muted("/?wild=2"))
  give(one, "Fuego Fuego Fuego")
  for key in ["r", "ctrl+z", "ctrl+z"] { one.press(key) }
  expect moves(open_muted("/?wild=4242")) == "2 moves"

  other.click(board_button(other, 0))
  one.click(each("Undo", "Start over"))
  expect moves_on_opening(one, "/?wild=2") == "1 move"
}

test "a saved game that's illegal or can't be read is dropped, and no other is" {
  tab = open_muted("/?corral=1")
  give(tab, "Dolly")
  tab.visit("/?corral=5")
  give(tab, "Dolly")
  expect tab.stored(:local, "game/The last straw") == `{"moves":[{"add_sack":0}]}`

  damaged = each(`{"moves":[{"add_sack":1}]}`, `{"moves":[{"add_sack":-1}]}`, "[oops", "null", "")
  tab.store(:local, "game/The last straw", damaged)
  expect moves_on_opening(tab, "/?corral=1") == "0 moves" and tab.is_disabled("Undo")
  give(tab, "Dolly Dolly")
  expect moves_on_opening(tab, "/?corral=5") == "1 move"
  expect moves_on_opening(tab, "/?corral=1") == "2 moves"
}

test "a saved game that names the wrong owner isn't opened, and one that names none keeps no place" {
  tab = open_muted("/")
  tab.store(:local, "game/The last straw", `{"wild_herd":1,"moves":[{"add_sack":0}]}`)
  expect moves_on_opening(tab, "/?corral=1") == "0 moves"

  tab.store(:local, "wild game", `{"moves":[{"add_sack":0}]}`)
  expect moves_on_opening(tab, "/?wild=1") == "0 moves"
  give(tab, "Fuego Fuego")
  tab.store(:local, "wild game", `{"moves":[]}`)
  tab.click("Undo")
  expect moves_on_opening(tab, "/?wild=1") == "1 move"
}

test "with several tabs open, the latest change to each corral is kept" {
  (one, other) = (open_muted("/?corral=5"), open_muted("/?corral=5"))
  (idle, elsewhere) = (open_muted("/?corral=5"), open_muted("/?corral=1"))
  give(one, "Dolly Dolly Dolly")
  give(elsewhere, "Dolly")
  give(other, "Dolly")
  expect moves(open_muted("/?corral=5")) == "1 move"

  one.click("Undo")
  for key in ["r", "ctrl+z"] { idle.press(key) }
  give(other, "Yapa")
  expect moves_on_opening(other, "/?corral=1") == "1 move"
  expect moves_on_opening(idle, "/?corral=5") == "2 moves"
}

test "if the browser won't save, the game can still be played and won" {
  tab = open_muted("/?corral=1")
  if each(false, true) { give(tab, "Dolly") }
  tab.set_storage_full(true)
  give(tab, "Dolly")
  tab.click("Undo")
  follow_hints(tab)
  expect tab.is_visible(role(:img, "3 of 3 stars"))
  expect moves_on_opening(tab, "/?corral=1") == "0 moves"
}

// The count of moves, the ledger, and each llama's load and ropes.
fn position(tab: BrowserTab) -> Text {
  wait(30s)
  posts = List.filled_by(tab.count(css(".post")), at => css(".post:nth-child({3 + at})"))
  shown(tab, ".tally") + posts.map(post => tab.attribute(post, "aria-description") else "").join("")
}

// What the page showed after a move. If that was a retying, this has the rope's earlier ends too.
data Seen { position: Text, untied: Ends? = none }
data Ends { rope: Int, posts: List<Text> }

// For each corral, this just remembers what the page showed after each move.
test "in any run of steps, a game comes back only as it was once shown" {
  set_time_limit(120s)
  var rng = random.new(each(0..6)), games = Map<Int, List<Seen>>()
  tab = open_muted("/")
  for _ in 0..6 {
    number = [7, 11, 15][rng.below(3)]
    tab.visit("/?corral={number}")
    var game: List<Seen> = games.get(number) else [Seen { position: position(tab) }]
    var steps = List<List<Seen>>()
    for size in 1..game.size { steps.push(game[..size]) }
    expect position(tab) == game.last()?.position

    for _ in 0..10 {
      match rng.below(8) {
        0 => {
          tab.press("r")
          if game.size > 1 { steps.push(game) }
          game.truncate(1)
        }
        1 | 2 => {
          tab.press("ctrl+z")
          game = steps.pop() else game
        }
        else => {
          untied = try_a_move(tab, edit rng)
          seen = Seen { position: position(tab), untied }
          if seen.position == game.last()?.position { continue }
          remember(tab, seen, edit game, edit steps)
        }
      }

      expect position(tab) == game.last()?.position and tab.is_disabled("Undo") == steps.is_empty()
      expect moves(tab) == (game.size - 1).with_noun("move", "moves")
    }

    games[number] = game
  }
}

// A correction takes the place of the last move, and is no move if the rope has both its ends back.
fn remember(tab: BrowserTab, take seen: Seen, edit game: List<Seen>, edit steps: List<List<Seen>>) {
  var move = seen
  if copy game[game.size - 1].untied is some(earlier) and move.untied?.rope == earlier.rope {
    ends_kept = ends_of(tab, earlier.rope).posts.count(post => earlier.posts.has(post))
    if ends_kept > 0 {
      game = steps.pop() else panic("the last move was a step")
      move.untied = earlier
    }

    if ends_kept == 2 { return }
  }

  steps.push(game)
  game.push(move)
}

fn ends_of(tab: BrowserTab, rope: Int) -> Ends {
  knot = board_button(tab, tab.count(css(".post")) + 2 * rope)
  Ends {
    rope,
    posts: knot.replace("Knot at ", "").split_text(", from ").list().map(post => Text(post)),
  }
}

// If it lifts a knot, this returns the ends that its rope had.
fn try_a_move(tab: BrowserTab, edit rng: random.Rng) -> Ends? {
  if rng.chance(0.5) {
    tab.press_in(board_button(tab, rng.below(3)), "enter")
    return none
  }

  knot = rng.below(tab.count(css(".knot")))
  untied = ends_of(tab, knot / 2)
  tab.press_in(board_button(tab, tab.count(css(".post")) + knot), "enter")
  if tab.count(css(".welcoming")) == 1 { tab.press_in(css(".welcoming"), "enter") }
  tab.press("escape")
  untied
}

fn move_count(tab: BrowserTab) -> Int {
  moves(tab).cut(' ').0.to_int() else panic("the count comes first")
}

// Who may have the far end of the rope that ties Rumi to Fuego, as wild herd 1 begins.
const takers: List<Text> = ["Fuego", "Illa", "the cart"]

fn taker(tab: BrowserTab) -> Text {
  takers.first_where(post => tab.is_visible("Knot at {post}, from Rumi")) else panic("it's tied")
}

// A step in wild herd 1, or in a copy of it. Returns true if it made a move or changed one, and
// false if it only went back, or did nothing.
fn take_a_step(tab: BrowserTab, edit rng: random.Rng) -> Bool {
  (was, count) = (taker(tab), move_count(tab))
  match rng.below(8) {
    0 => tab.press("r")
    1 => tab.press("ctrl+z")
    2 => {
      tab.click("Fuego")
      return true
    }
    else => {
      retie(tab, "{was}, from Rumi", takers[rng.below(3)].replace("the", "The"))
      return taker(tab) != was and move_count(tab) >= count
    }
  }

  false
}

test "of two corrals that share a place, the one that's kept is the last that a move was made in" {
  set_time_limit(480s)
  is_made = each(false, true)
  addresses = [1, 2].map(number => if is_made {
    link_to(Draft.copy_of(wild_herd(number)))
  } else {
    "/?wild={number}"
  })

  (tabs, looker) = (addresses.map(address => open_muted(address)), open_muted("/"))
  wait(1s)
  var rng = random.new(each(0..2)), last_moved = 0
  for _ in 0..30 {
    if rng.chance(0.3) {
      tabs[1].click("Sami")
      last_moved = 1
    }

    if take_a_step(tabs[0], edit rng) { last_moved = 0 }
    for at, address in addresses {
      expect moves_on_opening(looker, address)
        == (if at == last_moved { moves(tabs[at]) } else { "0 moves" })
      if at == 0 and last_moved == 0 { expect taker(looker) == taker(tabs[0]) }
    }
  }
}
