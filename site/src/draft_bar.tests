import test_tabs { BrowserTab, css, wait }
import ./making {
  copied_link, description, empty_workshop, enter_workshop, link_to, spot, start_afresh,
  workshop_with_copy,
}
import ./playing { give, open_muted, retie, shown }
import ./rules/draft { Draft }
import ./rules/link { code_of }
import ./rules/trail { trail }

with test_tabs

test "a copy is of the open puzzle as it begins, even after a reload" {
  tab = open_muted("/?corral=5")
  give(tab, "Dolly")
  retie(tab, "the cart, from Pisco", "Dolly")
  enter_workshop(tab)
  tab.reload()
  start_afresh(tab, "Copy “A new knot”")
  expect shown(tab, ".news") == "Change 1. The draft is a copy of A new knot."
  expect tab.value("Title") == "A new knot"
  expect description(tab, "Dolly").starts_with("It starts with 2, wants 1, limit 2. Roped to Yapa.")
}

test "a wild herd can be copied" {
  tab = open_muted("/?wild=4242")
  enter_workshop(tab)
  start_afresh(tab, "Copy “Fuego's gang”")
  expect description(tab, "Rumi").starts_with("It starts with 1, wants 3, limit 3.")
}

test "Undo takes back a fresh start and a copy" {
  tab = workshop_with_copy(1)
  start_afresh(tab, "two spots")
  expect tab.is_visible(spot(1, 1))
    and tab.is_visible(spot(1, 3))
    and tab.value("Title") == "My corral"
  start_afresh(tab, "one spot")
  expect tab.is_visible(spot(1, 2)) and tab.count(css(".vacancy")) == 9

  tab.click("Undo")
  expect tab.count(css(".vacancy")) == 10
  tab.click("Undo")
  expect tab.is_visible("Paco") and tab.value("Title") == "The last straw"
  tab.click("Undo")
  expect not tab.is_visible("Paco") and tab.is_disabled("Undo")
}

test "a title that's typed in one go is one change, and its letters aren't shortcuts" {
  tab = empty_workshop()
  tab.type("Title", "chr? first")
  tab.focus("Llamas")
  tab.type("Title", "Second")
  tab.click("Undo")
  expect tab.value("Title") == "chr? first"
  tab.click("Undo")
  expect tab.value("Title") == "My corral" and tab.is_disabled("Undo")
}

test "a title has up to 30 characters, however many bytes they take, and none is the default" {
  tab = empty_workshop()
  tab.type("Title", "🦙".repeat(31))
  expect tab.value("Title") == "🦙".repeat(30)
  tab.reload()
  expect tab.value("Title") == "🦙".repeat(30)

  tab.type("Title", "")
  expect tab.value("Title") == ""
  tab.focus("Llamas")
  expect tab.value("Title") == "My corral"
}

test "a letter that's typed after a full title is dropped" {
  tab = empty_workshop()
  for extra in ["", "b", "c"] {
    tab.type("Title", "a".repeat(30) + extra)
    expect tab.value("Title") == "a".repeat(30)
  }
}

// Tries the draft, and then opens its link.
fn expect_heading(tab: BrowserTab, title: Str) {
  for button in ["Try it", "Open link"] {
    wait(1s)
    tab.click(button)
    wait(1s)
    expect shown(tab, "h2") == title and tab.title() == "{title} · One Sack Too Many"
    tab.back()
  }
}

test "a title of three spaces counts as empty, and a space can still be typed first" {
  set_time_limit(120s)
  tab = workshop_with_copy(5)
  tab.type("Title", "   ")
  expect tab.value("Title") == "   "
  expect_heading(tab, "My corral")

  tab.type("Title", " Old friends")
  expect tab.value("Title") == " Old friends"
  tab.reload()
  expect tab.value("Title") == " Old friends"
}

test "white space of any kind counts as empty, even if a letter after it didn't fit" {
  tab = empty_workshop()
  tab.type("Title", "Mine")
  typed: Text = each("\u{a0}\u{3000}", " \u{200b}", " ".repeat(30) + "x")
  tab.type("Title", typed)
  expect tab.value("Title") == typed.first_chars(30)
  tab.focus("Llamas")
  expect tab.value("Title") == "My corral"
}

test "a draft that was saved with a blank title is shown as My corral, and keeps its link" {
  set_time_limit(120s)
  var draft = Draft.copy_of(trail[4])
  draft.retitle("   ")
  tab = open_muted("/")
  tab.store(:local, "draft", "\"{code_of(draft)}\"")
  enter_workshop(tab)
  expect tab.value("Title") == "My corral"
  expect_heading(tab, "My corral")
  expect copied_link(tab) == link_to(draft)
}

test "a letter that's typed in the menu finds its item, and isn't a shortcut" {
  tab = empty_workshop()
  tab.press_in("Start afresh", "enter")
  tab.press("c")
  tab.press("enter")
  expect tab.value("Title") == "The last straw" and not tab.is_visible("The trail")
}
