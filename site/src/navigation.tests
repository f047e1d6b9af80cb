import test_tabs { open_tab }
import ./playing { follow_hints, give, moves, open_muted, shown }

with test_tabs

test "the page reopens at the first corral that's still to do" {
  tab = open_muted("/")
  give(tab, "Dolly Dolly Dolly")
  tab.visit(each("/", "/?corral=0", "/?corral=17", "/?corral=llama"))
  expect tab.address() == "/?corral=2"
}

test "a wild herd's address shows a friend the same herd" {
  expect open_tab("/?wild=4242").screen() == open_tab("/?wild=4242", browser: "friend").screen()
}

test "a wild herd's address comes before a corral's, unless there's no such herd" {
  (address, caption) = each(
    ("/?wild=0", "Corral 1 of 16"),
    ("/?wild=100000", "Corral 1 of 16"),
    ("/?wild=0&corral=5", "Corral 5 of 16"),
    ("/?corral=5&wild=2", "Wild herd 2"),
  )
  expect shown(open_muted(address), "hgroup p") == caption
}

test "the end of the trail leads to the wild herds, which can be won too" {
  tab = open_muted("/?corral=16")
  for number in 1..=2 {
    follow_hints(tab)
    tab.click("A wild herd")
    expect shown(tab, "hgroup p") == "Wild herd {number}"
  }
}

test "the last wild herd leads to the first" {
  tab = open_muted("/?wild=99999")
  expect shown(tab, "h2, .moves") == "Illa's gang | 0 moves · par 5"
  follow_hints(tab)
  tab.click("A wild herd")
  expect shown(tab, "hgroup p") == "Wild herd 1" and moves(tab) == "0 moves"
}
