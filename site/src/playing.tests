// Steps and readings that the page tests share.
import test_tabs { BrowserTab, css, wait }

// Presses each llama in turn, and lets the dust settle.
pub fn give(tab: BrowserTab, names: Str) {
  for name in names.words() { tab.click(name) }
  wait(30s)
}

pub fn shown(tab: BrowserTab, selector: Str) -> Text { tab.texts(css(selector)).join(" | ") }

// How many sacks are drawn on each llama's back.
pub fn drawn_loads(tab: BrowserTab, names: Str) -> List<Int> {
  names.words().list().map(name => tab.count(css("[aria-label={name}] .figure .sack")))
}

// Presses a knot, such as "Paco, from Dolly", and then its new post.
pub fn retie(tab: BrowserTab, knot: Str, to: Str) {
  tab.click("Knot at {knot}")
  tab.click(to)
}
