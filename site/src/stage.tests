import ./rules/trail { trail }

test "everyone stands inside the wall, and the llamas in reach are those nearest the gate" {
  corral = trail[each(0..trail.size)].corral
  stage = Stage(corral, each(false, true))
  for point in stage.llamas + [stage.cart] {
    expect stage.pen.left + 90.0 < point.x < stage.pen.right - 90.0
    expect stage.pen.top + 90.0 < point.y < stage.pen.bottom - 90.0
  }

  nearest_first = List
    .filled_by(corral.herd.size, at => at)
    .sorted_by(at => stage.llamas[at].distance_to(stage.gate).to_int_clamped(0, 9999))
  in_reach = corral.herd.count(llama => llama.is_at_gate())
  expect nearest_first[..in_reach].all(at => corral.herd[at].is_at_gate())
}
