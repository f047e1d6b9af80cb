import test_tabs { css, open_tab }

test "the page shows the first corral" with test_tabs {
  tab = open_tab("/")
  expect tab.texts(css(".request")) == ["Dolly wants 2", "Paco wants 1"]
  expect tab.count(css(".missing-sack")) == 3 and tab.count(css(".rope")) == 2
}
