// What the herder says.
import ./rules/corral { Corral, Refusal }
import ./rules/hints { Hint }
import ./rules/llama { Llama }
import ./rules/ropes { Knot, Post }

pub type Remark =
  | advice
  | out_of_reach(Size)
  | holding
  | no_takers
  | refused(Refusal)
  | corrected
  | thinking
  | hint(Hint)

pub fn Remark.words(self, advice: Str, corral: Corral) -> Text {
  match self {
    :advice => advice
    :out_of_reach(llama) => {
      in_reach = corral.herd.filter(other => other.is_at_gate()).map(other => other.name)
      "I can't reach {corral.herd[llama].name} from the gate, only {listed(in_reach)}."
    }
    :holding => "Where shall I tie it? Anyone who can take it is ringed in green."
    :no_takers => "Nobody can take this end just now. Try someone, and I'll tell you why."
    :refused(refusal) => excuse(refusal, corral)
    :corrected => "Second thoughts? I won't charge you for the correction."
    :thinking => "Let me think…"
    :hint(hint) => suggestion(hint, corral)
  }
}

fn suggestion(hint: Hint, corral: Corral) -> Text {
  match hint {
    :play(:add_sack(llama)) => "I'd give {corral.herd[llama].name} a sack."
    :play(:retie(retying)) => {
      kept = name_of(corral.herd, corral.ropes[retying.rope].far_end(retying.from))
      "I'd rope {kept} to {name_of(corral.herd, retying.to)} instead of {name_of(corral.herd, retying.from)}."
    }
    // The hint leaves out corrections, so it can't say that Undo is the only way to par.
    :take_back(moves) => "For par, Undo {moves.with_noun("move", "moves")}, and ask me again."
    :start_over => "Par is too far back for Undo. Start over, and ask me again."
  }
}

fn excuse(refusal: Refusal, corral: Corral) -> Text {
  match refusal {
    :no_such_knot => "I can't find that knot."
    :too_far => "That rope won't stretch so far. It only reaches the neighbors of its other end."
    :already_roped => "Those two are roped together already."
    :strands(llamas) => {
      names = llamas.map(llama => corral.herd[llama].name)
      "No! That would leave {listed(names)} with no rope path to the cart."
    }
    :too_many_ropes(at) => {
      llama = corral.herd[at]
      "With a limit of {llama.limit}, {llama.name} could never shrug a sack along {llama.limit + 2} ropes."
    }
  }
}

pub fn Remark.suggested_post(self) -> Post? {
  match self {
    :hint(:play(:add_sack(llama))) => :llama(llama)
    :hint(:play(:retie(retying))) => retying.to
    else => none
  }
}

pub fn Remark.suggested_knot(self) -> Knot? {
  :hint(:play(:retie(retying))) = self else return none
  Knot { rope: retying.rope, post: retying.from }
}

// Whether the remark is about harm to this post.
pub fn Remark.worries_about(self, post: Post) -> Bool {
  :llama(llama) = post else return false
  match self {
    :refused(:strands(llamas)) => llamas.has(llama)
    :refused(:too_many_ropes(crowded)) => crowded == llama
    else => false
  }
}

// All that the picture shows about one llama.
pub fn describe(corral: Corral, at: Size, load: Int) -> Text {
  llama = corral.herd[at]
  partners = corral.roped_to(at).map(post => name_of(corral.herd, post))
  "Has {load}, wants {llama.wants}, limit {llama.limit}. Roped to {listed(partners)}."
    + (if llama.is_at_gate() { " At the gate." } else { "" })
}

pub fn name_of(herd: [Llama], post: Post) -> Text {
  match post {
    :cart => "the cart"
    :llama(llama) => herd[llama].name
  }
}

pub fn listed(names: [Text]) -> Text {
  if names.size < 2 { return names.join("") }
  "{names[..names.size - 1].join(", ")} and {names[names.size - 1]}"
}

expect listed(["Oca"]) == "Oca"
expect listed(["Oca", "Inti", "Suri"]) == "Oca, Inti and Suri"
