import test_tabs { css, open_tab, wait }
import ./playing { drawn_loads, give, open_muted, shown }

with test_tabs

test "a sack flies in, the llama fumes, and then it shrugs" {
  tab = open_muted("/")
  give(tab, "Dolly Dolly")
  tab.click("Dolly")
  wait(150ms)
  expect tab.count(css(".flight")) == 1 and drawn_loads(tab, "Dolly Paco") == [2, 0]

  wait(300ms)
  expect tab.count(css(".flight")) == 0 and drawn_loads(tab, "Dolly Paco") == [3, 0]
  expect tab.count(css("[aria-label=Dolly] .indignant")) == 1 and shown(tab, ".outcry") == "Nope!"

  wait(400ms)
  expect tab.count(css(".flight")) == 1 and drawn_loads(tab, "Dolly Paco") == [2, 0]

  wait(400ms)
  expect tab.count(css(".flight, .indignant, .outcry")) == 0
  expect drawn_loads(tab, "Dolly Paco") == [2, 1]
}

test "a shrugged sack flies toward the llama at the other end of the rope" {
  tab = open_muted("/?corral=5")
  tab.click("Dolly")
  wait(800ms)

  // Yapa stands 185 to the right of Dolly, and 185 below her.
  style = (tab.attribute(css(".flight"), "style") else "").replace(" ", "")
  expect style.contains("--across:185px") and style.contains("--down:185px")
}
