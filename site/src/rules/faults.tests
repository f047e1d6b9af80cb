import random
import ./llama { Spot }
import ./samples { any_draft }
import ./trail { trail }

const sound = Faults {
  is_nobody_at_gate: false,
  stranded: [],
  too_far_from_cart: [],
  with_too_many_ropes: [],
}

test "an empty field has nobody at the gate" {
  expect faults_of(Draft.empty(:one_spot)) == Faults { ..sound, is_nobody_at_gate: true }
}

test "every fault is found at once, each with just its own llamas" {
  var draft = Draft.copy_of(trail[4])
  expect faults_of(draft) == sound

  _ = draft.toggle_rope(:llama(0), :llama(1))
  _ = draft.toggle_rope(:llama(0), :cart)
  draft.set_loads(0, 1, 0, 0)
  draft.move_cart(Spot { column: 3, row: 0 })
  draft.place_llama(Spot { column: 6, row: 1 })
  expect faults_of(draft)
    == Faults { ..sound, stranded: [3], too_far_from_cart: [0, 2], with_too_many_ropes: [0] }
}

test "a draft is a corral just when it has no fault" (seed: u32) {
  var rng = random.new(seed)
  draft = any_draft(edit rng)
  expect (corral_of(draft) is not none) == (faults_of(draft) == sound)
}
