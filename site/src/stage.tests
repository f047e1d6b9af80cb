import ./rules/trail { trail }
import ./rules/wild { wild_herd }

fn each_corral() -> Corral {
  (if each(true, false) { trail[each(0..trail.size)] } else { wild_herd(each(1..=100)) }).corral
}

test "everyone stands inside the wall, and the llamas in reach are those nearest the gate" {
  corral = each_corral()
  stage = Stage(corral, each(false, true))
  for point in stage.llamas + [stage.cart] {
    expect stage.pen.left + 90.0 < point.x < stage.pen.right - 90.0
    expect stage.pen.top + 90.0 < point.y < stage.pen.bottom - 90.0
  }

  nearest_first = List
    .filled_by(corral.herd.size, at => at)
    .sorted_by(at => stage.llamas[at].distance_to(stage.gate).to_int_clamped(0, 9999))
  in_reach = corral.herd.count(llama => llama.is_at_gate())
  expect nearest_first[..in_reach].all(at => corral.herd[at].is_at_gate())
}

test "a knot that's dropped in the middle or a corner of a post's ring goes to that post" {
  corral = each_corral()
  stage = Stage(corral, each(false, true))
  for post in corral.posts() {
    for (x, y) in [(0.0, 0.0), (-76.0, -110.0), (76.0, -110.0), (-76.0, 112.0), (76.0, 112.0)] {
      expect stage.post_at(stage.place(post) + Point { x, y }) == post
    }
  }
}
