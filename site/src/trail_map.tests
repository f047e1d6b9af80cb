import test_tabs { BrowserTab, css, open_blank_tab, role }
import ./playing { follow_hints, give, moves, open_muted, retie, shown, stars_on_map }

with test_tabs

fn stars_at(tab: BrowserTab, number: Int) -> Int {
  tab.count(css("li:nth-child({number}) .earned"))
}

test "choosing a corral opens it and closes the map" {
  tab = open_muted("/")
  tab.click("Corrals")
  expect tab.count(css(".stop")) == 16 and shown(tab, ".total") == "0 of 48 stars"
  tab.click(css(".stop", showing: "Old grudges"))
  expect shown(tab, "h2") == "Old grudges" and not tab.is_visible(role(:dialog))
}

test "the map leads to a wild herd" {
  tab = open_muted("/")
  tab.click("Corrals")
  tab.click("Find a wild herd")
  expect tab.address().starts_with("/?wild=") and tab.has_text(css("hgroup"), "Wild herd")
}

// Without a sack between them, the two retyings would count as no move.
fn win_the_long_way(tab: BrowserTab) {
  retie(tab, "Pisco, from the cart", "Mango")
  give(tab, "Inca")
  retie(tab, "Mango, from the cart", "Pisco")
  give(tab, "Inca Inca Inca")
}

test "the map keeps the best result, whatever comes after it" {
  tab = open_muted("/?corral=2")
  win_the_long_way(tab)
  expect shown(tab, ".verdict") == "It can be done in 4 moves." and tab.count(css(".earned")) == 2
  tab.click("Corrals")
  expect (stars_at(tab, 1), stars_at(tab, 2)) == (0, 2)

  tab.reload()
  give(tab, "Inca Inca Inca Inca")
  tab.click("Start over")
  win_the_long_way(tab)
  tab.click("Corrals")
  expect stars_at(tab, 2) == 3
}

test "a win that's four moves over par earns one star" {
  tab = open_muted("/?corral=2")
  for _ in 0..2 {
    retie(tab, "Pisco, from the cart", "Mango")
    give(tab, "Inca")
    retie(tab, "Mango, from the cart", "Pisco")
    give(tab, "Inca")
  }

  expect moves(tab) == "8 moves" and tab.is_visible(role(:img, "1 of 3 stars"))
  expect shown(tab, ".verdict") == "It can be done in 4 moves."
  expect stars_on_map(tab) == "1 of 48 stars"
}

test "what's saved is the number of moves that each win took" {
  tab = open_muted("/?corral=2")
  win_the_long_way(tab)
  expect tab.stored(:local, "scores") == `{"fewest_moves":{"One for each rope":6}}`

  tab.visit("/?corral=1")
  give(tab, "Dolly Dolly Dolly")
  expect tab.stored(:local, "scores")
    == `{"fewest_moves":{"One for each rope":6,"The last straw":3}}`
}

test "no score is saved for a game that's unfinished, or for a wild herd" {
  tab = open_muted("/?corral=1")
  give(tab, "Dolly Dolly")
  tab.visit("/?wild=1")
  follow_hints(tab)
  expect tab.is_visible("Ready for the trail!") and tab.stored(:local, "scores") is none
}

test "two tabs that are played at once keep each other's stars" {
  (one, other) = (open_muted("/?corral=1"), open_muted("/?corral=2"))
  give(other, "Inca Inca")
  give(one, "Dolly Dolly Dolly")
  give(other, "Inca Inca")
  one.click("Corrals")
  expect shown(one, ".total") == "6 of 48 stars"
}

fn open_with_scores(entries: Str) -> BrowserTab {
  tab = open_blank_tab()
  tab.store(:local, "sound", "false")
  tab.store(:local, "scores", `{"fewest_moves":{` + entries + `}}`)
  tab.visit("/")
  tab
}

test "two bad scores leave a good one standing, and a win replaces a bad one" {
  tab = open_with_scores(`"Pass it on":3,"One for each rope":"x","The last straw":-4`)
  expect stars_on_map(tab) == "3 of 48 stars" and tab.address() == "/?corral=1"

  give(tab, "Dolly Dolly Dolly")
  expect stars_on_map(tab) == "6 of 48 stars"
  tab.reload()
  expect stars_on_map(tab) == "6 of 48 stars"
}

test "a score below par earns no stars" {
  expect stars_on_map(open_with_scores(`"Pass it on":3,"The last straw":-4`)) == "3 of 48 stars"
}

// What might stand where a score should be, and its stars in a corral whose par is 3.
const edited_scores: List<(Text, Int)> = [
  ("3", 3),
  (" 4 ", 2),
  ("6.0", 2),
  ("7", 1),
  ("1e30", 1),
  ("2", 0),
  ("0", 0),
  ("3.5", 0),
  (`"3"`, 0),
  ("null", 0),
  ("[3,3]", 0),
  (`{"moves":3}`, 0),
  ("", 0),
  ("3x", 0),
  (`"x`, 0),
  ("}}", 0),
]

test "whatever stands in one score's place, the others keep their stars, even after a save" {
  set_time_limit(120s)
  (score, stars) = edited_scores[each(0..edited_scores.size)]
  var entries: List<Text> = [`"One for each rope":6`, `"The great caravan":5`]
  entries.insert(each(0..=2), `"Pass it on":` + score)
  tab = open_with_scores(entries.join(","))
  expect stars_on_map(tab) == "{5 + stars} of 48 stars"

  give(tab, "Dolly Dolly Dolly")
  tab.reload()
  expect stars_on_map(tab) == "{8 + stars} of 48 stars"
}
