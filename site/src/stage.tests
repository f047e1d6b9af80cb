import ./curve { Curve }
import ./rules/corral { possible_ropes }
import ./rules/trail { trail }
import ./rules/wild { wild_herd }

fn each_corral() -> Corral {
  (if each(true, false) { trail[each(0..trail.size)] } else { wild_herd(each(1..=100)) }).corral
}

fn each_window() -> Point {
  (x, y) = each((1280.0, 800.0), (375.0, 600.0), (768.0, 1024.0))
  Point { x, y }
}

test "everyone stands inside the wall, and the llamas in reach are those nearest the gate" {
  corral = each_corral()
  stage = Stage(corral, each_window())
  for point in stage.llamas + [stage.cart] {
    expect stage.pen.left + 90.0 < point.x < stage.pen.right - 90.0
    expect stage.pen.top + 90.0 < point.y < stage.pen.bottom - 90.0
  }

  nearest_first = List
    .filled_by(corral.herd.size, at => at)
    .sorted_by(at => stage.distance_to_gate(stage.llamas[at]).to_int_clamped(0, 9999))
  in_reach = corral.herd.count(llama => llama.is_at_gate())
  expect nearest_first[..in_reach].all(at => corral.herd[at].is_at_gate())
}

test "a draft's stage has just its llamas, and each spot stays put whoever stands on it" {
  (window, draft) = (each_window(), Draft.copy_of(trail[4]))
  stage = Stage.for_draft(draft, window)
  expect stage.llamas == draft.herd.map(llama => stage.grid.place(llama.spot))
  expect stage.grid == Stage.for_draft(Draft.empty(:one_spot), window).grid
}

test "a knot that's dropped in the middle or a corner of a post's ring goes to that post" {
  corral = each_corral()
  stage = Stage(corral, each_window())
  for post in corral.posts() {
    for (x, y) in [(0.0, 0.0), (-76.0, -110.0), (76.0, -110.0), (-76.0, 119.0), (76.0, 119.0)] {
      expect stage.post_at(stage.place(post) + Point { x, y }) == post
    }
  }
}

test "on a phone, no knot's target covers part of another's, however the ropes are tied" {
  corral = each_corral()
  stage = Stage(corral, Point { x: 375.0, y: each(480.0, 600.0, 667.0, 900.0) })
  var knots = List<Point>()
  for rope in possible_ropes(corral.cart, corral.herd) {
    knots.push(Curve.between(stage, rope.one, rope.other).knot())
    knots.push(Curve.between(stage, rope.other, rope.one).knot())
  }

  for at, knot in knots {
    expect knots[..at].all(other => knot.distance_to(other) >= 2.0 * stage.knot_reach())
  }
}
