import random
import ./samples { any_draft, any_post }
import ./trail { trail }
import ./wild { HerdNumber, wild_herd }

fn name_at(draft: Draft, post: Post) -> Text {
  if post is :llama(at) { draft.herd[at].name } else { "cart" }
}

fn named_ropes(draft: Draft) -> List<(Text, Text)> {
  draft.ropes.map(rope => (name_at(draft, rope.one), name_at(draft, rope.other)))
}

test "a field has one spot at the gate or two, and corral 16 fills the larger" {
  (one, two) = (Draft.empty(:one_spot).field(), Draft.empty(:two_spots).field())
  expect one.size == 10 and one.count(spot => spot.column == 0) == 1
  expect two.size == 11 and two.count(spot => spot.column == 0) == 2

  caravan = Draft.copy_of(trail[15])
  expect caravan.field() == two and not two.any(spot => caravan.is_free(spot))
}

test "each corral of the trail can be copied" {
  puzzle = trail[each(0..trail.size)]
  expect Draft.copy_of(puzzle).herd == puzzle.corral.herd
}

test "a wild herd can be copied" (number: HerdNumber) {
  puzzle = wild_herd(number)
  expect Draft.copy_of(puzzle).title == puzzle.title
}

test "a field can be filled, and no name is given twice" (seed: u32) {
  var rng = random.new(seed), draft = any_draft(edit rng)
  for spot in draft.field() {
    if draft.is_free(spot) { draft.place_llama(spot) }
  }

  expect Set.of(draft.herd.map(llama => llama.name)).size == draft.field().size - 1
}

test "removing a llama removes its ropes, and the rest join whom they did" (seed: u32) {
  var rng = random.new(seed), draft = any_draft(edit rng)
  :llama(at) = any_post(draft, edit rng) else return
  gone = copy draft.herd[at].name
  others = named_ropes(draft).filter(((one, other)) => one != gone and other != gone)
  draft.remove_llama(at)
  expect named_ropes(draft) == others
}

test "a rope only goes between neighbors, but one that no longer reaches can be removed" {
  var draft = Draft.copy_of(trail[4])
  expect draft.toggle_rope(:llama(1), :llama(2)) == :not_neighbors
  expect draft.toggle_rope(:llama(1), :llama(1)) == :not_neighbors
  expect draft.toggle_rope(:llama(0), :llama(1)) == :added

  draft.move_cart(Spot { column: 6, row: 1 })
  expect draft.toggle_rope(:cart, :llama(1)) == :removed
  expect draft.toggle_rope(:cart, :llama(1)) == :not_neighbors
}

test "lowering a limit lowers either load to fit" {
  var draft = Draft.copy_of(trail[4])
  draft.set_loads(0, 1, 2, 2)
  expect draft.herd[0].starts_with == 1 and draft.herd[0].wants == 1
}
