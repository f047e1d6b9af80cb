import test_tabs { BrowserTab, css, wait }
import ./curve { Curve }
import ./playing { board_button, give, hold_key, moves, open_muted, retie, shown }
import ./rules/corral { possible_ropes }
import ./rules/trail { trail }
import ./stage { Point }

with test_tabs

// The two ends of a rope as it's drawn.
fn drawn_rope(tab: BrowserTab, number: Int) -> Text {
  path = tab.attribute(css(".ropes > :nth-child({number}) .edge"), "d") else panic("it has a path")
  numbers = path.replace("M", "").replace("Q", " ").words().list().map(word => Text(word))
  "{numbers[0]},{numbers[1]} to {numbers[4]},{numbers[5]}"
}

test "each rope is drawn between the posts that it joins" {
  tab = open_muted("/?corral=5")
  expect tab.attribute("Dolly", "transform") == "translate(345 422)"
  expect tab.attribute("Pisco", "transform") == "translate(530 237)"
  expect tab.attribute("Yapa", "transform") == "translate(530 607)"
  expect tab.attribute("The cart", "transform") == "translate(715 422)"
  expect drawn_rope(tab, 1) == "345,422 to 530,607"
  expect drawn_rope(tab, 2) == "530,237 to 715,422"

  retie(tab, "the cart, from Pisco", "Dolly")
  expect drawn_rope(tab, 2) == "530,237 to 345,422"
}

test "a llama's face and tag say whether it has too few sacks, too many or just enough" {
  tab = open_muted("/?corral=3")
  expect tab.count(css("[aria-label=Kuzco] .hopeful")) == 1
  expect tab.count(css("[aria-label=Chaska] .sulky")) == 1
  expect tab.count(css(".content")) == 3 and tab.count(css(".tag.right")) == 3
}

// The radius of a tag's corners, its wanted slots that are empty, and its sacks that are crossed
// out.
fn tag_shape(tab: BrowserTab, name: Str) -> (Text?, Int, Int) {
  tag = "[aria-label={name}] .tag"
  (
    tab.attribute(css("{tag} .plate"), "rx"),
    tab.count(css("{tag} .wanted")),
    tab.count(css("{tag} .cross")),
  )
}

test "tags for too few, right and too many differ by more than color" {
  tab = open_muted("/?corral=16")
  expect tag_shape(tab, "Paco") == (some("13"), 1, 0)
  expect tag_shape(tab, "Kuzco") == (some("13"), 0, 0)
  expect tag_shape(tab, "Inca") == (some("1"), 0, 1)
}

test "each tag's mark comes after as many slots as its llama wants" {
  tab = open_muted("/?corral=16")
  for (name, wants) in [("Dolly", 3), ("Paco", 2), ("Inca", 1), ("Luna", 1), ("Tito", 1)] {
    mark = tab.bounding_box(css("[aria-label={name}] .mark"))
    slots = tab.bounding_boxes(css("[aria-label={name}] .tag :is(.sack, .slot)"))
    expect slots.count(slot => slot.x < mark.x) == wants
  }
}

fn is_ledger_balanced(tab: BrowserTab) -> Bool {
  ledger = shown(tab, ".ledger")
  [on_llamas, in_cart, handed_out] =
    ledger.words().list().filter_map(word => word.to_int()) else return false
  on_llamas + in_cart == handed_out
}

test "the ledger balances at every moment of a long cascade" {
  tab = open_muted("/?corral=16")
  always(() => is_ledger_balanced(tab), () => give(tab, "Paco Paco Paco Dolly Paco"))
}

test "the herder explains each kind of refusal" {
  tab = open_muted("/?corral=12")
  retie(tab, "Mango, from Oca", "Killa")
  expect shown(tab, ".remark").starts_with("That rope won't stretch so far.")
  retie(tab, "Mango, from Oca", "Tito")
  expect shown(tab, ".remark") == "Those two are roped together already."

  tab.visit("/?corral=16")
  retie(tab, "Luna, from Kuzco", "Tito")
  expect shown(tab, ".remark") == "With a limit of 1, Tito could never shrug a sack along 3 ropes."
}

test "the herder says when nobody can take a knot, and then why" {
  tab = open_muted("/?corral=1")
  tab.click("Knot at Paco, from Dolly")
  expect shown(tab, ".remark")
    == "Nobody can take this end just now. Try someone, and I'll tell you why."
  tab.click("The cart")
  expect shown(tab, ".remark")
    == "That rope won't stretch so far. It only reaches the neighbors of its other end."
  expect moves(tab) == "0 moves"
}

fn screen_after_holding(key: Str, button: Int, has_knot: Bool, repeats: Int) -> Text {
  tab = open_muted("/?corral=5", browser: "repeats{repeats}")
  if has_knot { tab.press_in("Knot at the cart, from Pisco", "enter") }
  hold_key(tab, board_button(tab, button), key, repeats)
  wait(30s)
  tab.screen()
}

test "a key that's held on any llama, cart or knot does just what one press does" {
  (key, button, has_knot) = (each("enter", "space"), each(0..10), each(false, true))
  expect screen_after_holding(key, button, has_knot, 3)
    == screen_after_holding(key, button, has_knot, 0)
}

test "random play never breaks the page" {
  set_time_limit(120s)
  open_muted(each("/?corral=9", "/?wild=7")).run_random_steps(60)
}

fn descriptions(tab: BrowserTab) -> List<Text> {
  ["Dolly", "Pisco", "Yapa", "The cart"].map(
    name => tab.attribute(name, "aria-description") else ""
  )
}

test "just while a knot is held, each description says whether its owner can take it" {
  tab = open_muted("/?corral=5")
  plain = descriptions(tab)
  tab.press_in("Knot at the cart, from Pisco", "enter")
  expect descriptions(tab) == [
    "Dolly can take the knot. {plain[0]}",
    "Pisco can't take the knot. {plain[1]}",
    "Yapa can't take the knot. {plain[2]}",
    "The cart can't take the knot. Has 0.",
  ]

  tab.press("escape")
  expect descriptions(tab) == plain
  tab.press_in("Knot at Yapa, from Dolly", "enter")
  expect descriptions(tab)[3] == "The cart can take the knot. Has 0."
}

test "in a window of 375 by 600, labels are 11 pixels and knots 24, with no scrolling" {
  set_time_limit(120s)
  tab = open_muted("/?corral={each(1..=16)}")
  tab.resize(375, 600)
  expect tab.bounding_box(css(".game")).height <= 600.0
    and not tab.overflows_horizontally(css("html"))
  expect tab.bounding_boxes(css(".reach")).all(box => box.width >= 24.0 and box.height >= 24.0)

  // A label is scaled with its tag, whose plate is 26 units high.
  units = (tab.attribute(css(".board"), "font-size") else "").to_float() else panic("it has a size")
  expect tab.bounding_boxes(css(".plate")).all(plate => units * plate.height / 26.0 >= 11.0)
  cart_label = tab.bounding_box(css(".count"))
  for label in tab.bounding_boxes(css(".request")) {
    expect label.height >= 11.0 and (label.height - cart_label.height).abs() < 0.1
  }
}

test "at the start of corral 16, no label touches a knot" {
  tab = open_muted("/?corral=16")
  (width, height) = each((1280, 800), (375, 600))
  tab.resize(width, height)
  knots = tab.bounding_boxes(css(".knot"))
  for label in tab.bounding_boxes(css(".request, .count")) {
    expect not knots.any(knot => knot.overlaps(label))
  }
}

test "in every corral, no label touches a knot's target, wherever a rope could be tied" {
  set_time_limit(120s)
  at = each(0..trail.size)
  (corral, tab) = (trail[at].corral, open_muted("/?corral={at + 1}"))
  for (width, height) in [(1280, 800), (375, 600), (390, 900)] {
    tab.resize(width, height)
    stage = Stage(corral, Point { x: F64(width), y: F64(height) })
    board = tab.bounding_box(css(".board"))
    frame = Point { x: board.width, y: board.height }
    for label in tab.bounding_boxes(css(".request, .count")) {
      corner = Point { x: label.x - board.x, y: label.y - board.y }
      low = stage.point_under(corner, frame)
      high = stage.point_under(corner + Point { x: label.width, y: label.height }, frame)
      for rope in possible_ropes(corral.cart, corral.herd) {
        for (from, to) in [(rope.one, rope.other), (rope.other, rope.one)] {
          knot = Curve.between(stage, from, to).knot()
          nearest = Point { x: knot.x.clamp(low.x, high.x), y: knot.y.clamp(low.y, high.y) }
          expect knot.distance_to(nearest) > stage.knot_reach()
        }
      }
    }
  }
}
