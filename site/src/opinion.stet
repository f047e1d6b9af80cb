// What the herder thinks of the draft.
import ./draft_words { complaints, pronounced }
import ./drafting
import ./judging

pub view Opinion() {
  if drafting.reply != "" { <strong class="reply">"{drafting.reply} "</strong> }
  <span class="opinion">
    if drafting.corral is none {
      {complaints(drafting.draft, drafting.faults)}
    } else if judging.verdict is some(verdict) {
      {pronounced(verdict)}
    } else {
      "Let me think…"
    }
  </span>
}
