// Steps and readings that the workshop's page tests share.
import test_tabs { BrowserTab, css, wait }
import ./playing { open_muted, shown }
import ./rules/draft { Draft }
import ./rules/link { code_of }

pub fn enter_workshop(tab: BrowserTab) {
  tab.click("Corrals")
  tab.click("Workshop")
}

pub fn empty_workshop() -> BrowserTab {
  tab = open_muted("/")
  enter_workshop(tab)
  tab
}

pub fn start_afresh(tab: BrowserTab, choice: Str) {
  tab.click("Start afresh")
  tab.click(css("[role=menuitem]", showing: choice))
}

pub fn workshop_with_copy(corral: Int) -> BrowserTab {
  tab = open_muted("/?corral={corral}")
  enter_workshop(tab)
  start_afresh(tab, "Copy")
  tab
}

pub fn spot(column: Int, row: Int) -> Text { "Empty spot at column {column}, row {row}" }

// Presses each pair with the rope tool, as in "Dolly-Paco Paco-cart".
pub fn rope(tab: BrowserTab, pairs: Str) {
  tab.click("Ropes")
  for pair in pairs.words() {
    for name in pair.split('-') {
      tab.click(if name == "cart" { "The cart" } else { name })
    }
  }
}

pub fn set(tab: BrowserTab, name: Str, setting: Str, count: Int) {
  tab.click("Llamas")
  tab.click(name)
  tab.type(setting, "{count}")
}

// The llamas are named in the order of their loads.
pub fn want(tab: BrowserTab, names: Str, loads: [Int]) {
  for at, name in names.words().list() { set(tab, name, "Wants", loads[at]) }
}

pub fn link_to(draft: Draft) -> Text { "/?made={code_of(draft)}" }

// The address that "Copy link" gives, from its path onward.
pub fn copied_link(tab: BrowserTab) -> Text {
  wait(1s)
  tab.click("Copy link")
  link = tab.copied() else panic("the link was copied")
  (site, some(query)) = link.cut('?') else panic("it has a query")
  expect site.starts_with("http") and site.ends_with("/")
  "/?{query}"
}

pub fn open_link(tab: BrowserTab) {
  wait(1s)
  tab.click("Open link")
  wait(1s)
}

pub fn has_link(tab: BrowserTab) -> Bool {
  wait(1s)
  expect tab.is_enabled("Copy link") == (tab.count(css(`a[href*="made="]`)) == 1)
  tab.is_enabled("Copy link")
}

// What the herder says, once he's had time to think.
pub fn opinion(tab: BrowserTab) -> Text {
  wait(1s)
  shown(tab, ".opinion")
}

pub fn has_par(tab: BrowserTab, par: Int) -> Bool { opinion(tab).starts_with("Par is {par}.") }

pub fn ringed(tab: BrowserTab, names: Str) -> List<Text> {
  all = names.words().list().map(name => Text(name))
  all.filter(name => tab.count(css(".troubled[aria-label={name}]")) == 1)
}

pub fn description(tab: BrowserTab, name: Str) -> Text {
  tab.attribute(name, "aria-description") else panic("everyone is described")
}
