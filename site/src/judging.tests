import test_tabs { BrowserTab, css, wait }
import ./making {
  has_link, has_par, open_link, opinion, ringed, rope, set, start_afresh, want, workshop_with_copy,
}
import ./playing { follow_hints, shown }

with test_tabs

fn has_no_way(tab: BrowserTab) -> Bool {
  opinion(tab).starts_with("There's no way in 12 moves or fewer.")
}

test "a draft with no way, or that's already loaded, gets no link" {
  tab = workshop_with_copy(1)
  expect has_par(tab, 3) and has_link(tab)
  want(tab, "Dolly Paco", [1, 1])
  expect has_no_way(tab) and not has_link(tab) and tab.is_enabled("Try it")
  want(tab, "Dolly Paco", [0, 0])
  expect opinion(tab).starts_with("It's already loaded.") and not has_link(tab)
  expect tab.is_enabled("Try it")
}

test "a draft with a fault has its llamas named and ringed, and gets no link" {
  tab = workshop_with_copy(5)
  rope(tab, "Pisco-Yapa")
  expect shown(tab, ".reply")
    == "A rope won't reach from Pisco to Yapa, since they aren't neighbors."
  expect tab.count(css(".rope")) == 3

  rope(tab, "Yapa-cart")
  for _ in 0..2 {
    expect opinion(tab) == "Dolly and Yapa have no rope path to the cart."
    expect ringed(tab, "Dolly Pisco Yapa") == ["Dolly", "Yapa"] and not has_link(tab)
    expect tab.is_disabled("Try it")
    tab.reload()
  }

  rope(tab, "Yapa-cart")
  expect has_par(tab, 3)
  rope(tab, "Dolly-Pisco Dolly-cart")
  set(tab, "Dolly", "Limit", 1)
  expect tab.value("Starts with") == "1" and opinion(tab).starts_with("Dolly has too many ropes.")
  expect ringed(tab, "Dolly Pisco Yapa") == ["Dolly"]
}

test "a par of 12 can be won by its hints, and 13 moves is no way" {
  set_time_limit(120s)
  tab = workshop_with_copy(9)
  want(tab, "Inca Yapa Mote Killa Oca Lucho", [0, 1, 2, 2, 1, 2])
  expect has_par(tab, 12)
  open_link(tab)
  follow_hints(tab)
  expect shown(tab, ".moves") == "12 moves · par 12" and tab.is_visible("Ready for the trail!")

  tab.click("Make a corral")
  want(tab, "Inca Yapa Mote Killa Oca Lucho", [2, 0, 1, 1, 1, 2])
  expect has_no_way(tab)
}

const caravan = "Dolly Paco Inca Luna Tito Kuzco Bruno Suri Mango Yapa"

test "corral 16 is too tangled if nobody wants a sack" {
  set_time_limit(120s)
  tab = workshop_with_copy(16)
  expect has_par(tab, 5)
  want(tab, caravan, [0; 10])
  expect opinion(tab).starts_with("It's too tangled") and not has_link(tab)
}

test "a verdict that's overtaken by a change never shows" {
  set_time_limit(120s)
  tab = workshop_with_copy(16)
  expect has_par(tab, 5)
  want(tab, caravan, [0; 10])

  // He pauses for 200 ms, and a test's worker then takes 10.
  wait(each(100ms, 205ms))
  expect shown(tab, ".opinion") == "Let me think…" and tab.is_disabled("Copy link")
  start_afresh(tab, "Copy")
  always(() => not shown(tab, ".opinion").contains("tangled"), () => wait(30s))
  expect has_par(tab, 5)
}
