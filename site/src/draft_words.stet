// What's said about a draft, by the herder and to a screen reader.
import ./remarks { listed, name_of }
import ./rules/draft { Draft }
import ./rules/faults { Faults }
import ./rules/llama { Llama, Spot }
import ./rules/verdict { Verdict, highest_par }

// People count the columns and rows from 1.
pub fn place_of(spot: Spot) -> Text { "column {spot.column + 1}, row {spot.row + 1}" }

pub fn loads_of(llama: Llama) -> Text {
  "starts with {llama.starts_with}, wants {llama.wants}, limit {llama.limit}"
}

// All that the picture shows about one spot.
pub fn describe_spot(draft: Draft, spot: Spot) -> Text {
  var sentences = List<Text>()
  if draft.post_at(spot) is some(post) {
    if post is :llama(at) { sentences.push("It {loads_of(draft.herd[at])}.") }
    own_ropes = draft.ropes.filter(rope => rope.is_tied_to(post))
    partners = own_ropes.map(rope => name_of(draft.herd, rope.far_end(post)))
    sentences.push(if partners.is_empty() { "No ropes." } else { "Roped to {listed(partners)}." })
    sentences.push("At {place_of(spot)}.")
  }

  if spot.column == 0 { sentences.push("At the gate.") }
  beside = draft.field().filter(other => other.is_beside(spot))
  neighbors =
    beside.filter_map(other => draft.post_at(other)).map(post => name_of(draft.herd, post))
  if not neighbors.is_empty() { sentences.push("Beside {listed(neighbors)}.") }
  sentences.join(" ")
}

pub fn complaints(draft: Draft, faults: Faults) -> Text {
  var sentences = List<Text>()
  if faults.is_nobody_at_gate { sentences.push("There's nobody at the gate.") }
  for (llamas, trouble) in [
    (faults.stranded, "no rope path to the cart"),
    (faults.too_far_from_cart, "a rope that no longer reaches the cart"),
    (faults.with_too_many_ropes, "too many ropes. The most is one more than a llama's limit"),
  ] {
    if llamas.is_empty() { continue }
    names = listed(llamas.map(at => draft.herd[at].name))
    sentences.push("{names} {if llamas.size == 1 { "has" } else { "have" }} {trouble}.")
  }

  sentences.join(" ")
}

pub fn pronounced(verdict: Verdict) -> Text {
  match verdict {
    :solved(solution) => "Par is {solution.par()}. It's ready to send to a friend."
    :already_loaded => "It's already loaded. Somebody has to want a different load."
    :no_way =>
      "There's no way in {highest_par} moves or fewer. Try it, and see what loads you can reach."
    :too_tangled =>
      "It's too tangled for me to work out. Try fewer llamas, or loads that take fewer moves."
  }
}
