// Steps and readings that the page tests share.
import test_tabs { BrowserTab, css, open_blank_tab, wait }

// Sound needs a real browser, and without it most tests can run in the quicker simulated one.
pub fn open_muted(address: Str, browser: Str = "tab") -> BrowserTab {
  tab = open_blank_tab(browser: browser)
  tab.store(:local, "sound", "false")
  tab.visit(address)
  tab
}

// Presses each llama in turn, and lets the dust settle.
pub fn give(tab: BrowserTab, names: Str) {
  for name in names.words() { tab.click(name) }
  wait(30s)
}

// The name of a llama, the cart or a knot, which follow the scenery and the ropes on the board. The
// number wraps round.
pub fn board_button(tab: BrowserTab, number: Int) -> Text {
  at = number % tab.count(css(".board > [role=button]"))
  tab.name_of(css(".board > [role=button]:nth-child({3 + at})"))
}

pub fn hold_key(tab: BrowserTab, target: Str, key: Str, repeats: Int) {
  tab.focus(target)
  tab.key_down(key)
  for _ in 0..repeats { tab.key_repeat(key) }
  tab.key_up(key)
}

pub fn shown(tab: BrowserTab, selector: Str) -> Text { tab.texts(css(selector)).join(" | ") }

pub fn moves(tab: BrowserTab) -> Text { shown(tab, ".moves strong") }

// A link's corral has to be judged first. Any other shows its game at once, and keeps to it.
pub fn moves_on_opening(tab: BrowserTab, address: Str) -> Text {
  tab.visit(address)
  at_once = moves(tab)
  wait(1s)
  expect address.contains("made=") or moves(tab) == at_once
  moves(tab)
}

// How many sacks are drawn on each llama's back.
pub fn drawn_loads(tab: BrowserTab, names: Str) -> List<Int> {
  names.words().list().map(name => tab.count(css("[aria-label={name}] .figure .sack")))
}

// Presses a knot, such as "Paco, from Dolly", and then its new post.
pub fn retie(tab: BrowserTab, knot: Str, to: Str) {
  tab.click("Knot at {knot}")
  tab.click(to)
}

pub fn hint(tab: BrowserTab) -> Text {
  tab.click("Hint")
  wait(1s)
  shown(tab, ".remark")
}

pub fn follow_hints(tab: BrowserTab) {
  while tab.is_enabled("Hint") {
    _ = hint(tab)
    if tab.count(css(".knot.suggested")) == 1 { tab.press_in(css(".knot.suggested"), "enter") }
    tab.press_in(css(".post.suggested"), "enter")
  }

  wait(30s)
}

pub fn stars_on_map(tab: BrowserTab) -> Text {
  tab.click("Corrals")
  total = shown(tab, ".total")
  tab.click("Close")
  total
}
