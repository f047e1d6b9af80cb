// What the herder says.
import ./rules/corral { Corral }
import ./rules/puzzle { Puzzle }
import ./rules/ropes { Post }
import ./rules/sacks { Wave }

pub type Remark = advice | out_of_reach(Size)

pub fn Remark.words(self, puzzle: Puzzle, corral: Corral) -> Text {
  match self {
    :advice => puzzle.advice
    :out_of_reach(llama) => {
      in_reach = corral.herd.filter(other => other.is_at_gate()).map(other => other.name)
      "I can't reach {corral.herd[llama].name} from the gate, only {listed(in_reach)}."
    }
  }
}

// What came of one sack, for someone who can't see the picture.
pub fn cascade_report(corral: Corral, llama: Size, waves: [Wave]) -> Text {
  given = "{corral.herd[llama].name} got a sack."
  var names = List<Text>()
  for shrugger in waves.flat_map(wave => wave.shruggers) {
    if not names.has(corral.herd[shrugger].name) { names.push(corral.herd[shrugger].name) }
  }

  if names.is_empty() { given } else { "{given} {listed(names)} shrugged." }
}

// All that the picture shows about one llama.
pub fn describe(corral: Corral, at: Size, load: Int) -> Text {
  llama = corral.herd[at]
  partners = corral.roped_to(at).map(post => name_of(corral, post))
  "Has {load}, wants {llama.wants}, limit {llama.limit}. Roped to {listed(partners)}."
    + (if llama.is_at_gate() { " At the gate." } else { "" })
}

pub fn name_of(corral: Corral, post: Post) -> Text {
  match post {
    :cart => "the cart"
    :llama(llama) => corral.herd[llama].name
  }
}

fn listed(names: [Text]) -> Text {
  if names.size < 2 { return names.join("") }
  "{names[..names.size - 1].join(", ")} and {names[names.size - 1]}"
}

expect listed(["Oca"]) == "Oca"
expect listed(["Oca", "Inti", "Suri"]) == "Oca, Inti and Suri"
