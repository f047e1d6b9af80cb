// What the herder thinks of the draft.
import ./draft_words { complaints }
import ./drafting

pub view Opinion() {
  if drafting.refusal != "" { <strong class="refusal">"{drafting.refusal} "</strong> }
  <span class="opinion">{complaints(drafting.draft, drafting.faults)}</span>
}
