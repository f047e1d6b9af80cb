// A llama with its sacks. The origin is the middle of its body, where the ropes are tied.
import ../rules/llama { Llama }
import ./sack { Sack }

pub table Mood | eyebrows: Str              | mouth: Str {
  hopeful      | ""                         | "M-5-47q5 3 10 0"
  content      | ""                         | "M-7-49q7 8 14 0"
  sulky        | "M-17-70h12M17-70h-12"     | "M-5-45q5-4 10 0"
  indignant    | "M-18-77l14 7M18-77l-14 7" | "M-6-43q6-10 12 0z"
}

pub fn mood_of(llama: Llama, load: Int) -> Mood {
  if load > llama.limit { return :indignant }
  if load > llama.wants { return :sulky }
  if load == llama.wants { :content } else { :hopeful }
}

// `look` picks the colors of the wool and the blanket.
pub view LlamaFigure(load: Int, wants: Int, mood: Mood, look: Int) {
  <g class="figure {mood.name} wool-{look % 4} blanket-{look % 5}">
    <ellipse class="shadow" cy="48" rx="46" ry="8"/>
    <path class="legs outline" d="M-26 16v24M26 16v24M-11 20v25M11 20v25"/>
    <path class="legs" d="M-26 16v20M26 16v20M-11 20v21M11 20v21"/>
    <g class="torso">
      <ellipse class="fleece outline" cy="2" rx="36" ry="21" pathLength="16"/>
      <ellipse class="fleece" cy="2" rx="36" ry="21" pathLength="16"/>
      <path class="blanket" d="M-47 12Q-48-24 0-26 48-24 47 12Z"/>
      <path class="weave" d="M-43 6l5-6 5 6 5-6 5 6 5-6M43 6l-5-6-5 6-5-6-5 6-5-6"/>
      for at in 0..max(load, wants) {
        <g transform={pannier(at)}><Sack is_missing={at >= load}/></g>
      }
    </g>
    <g class="neck">
      <path class="fleece outline" d="M-9-46V6Q0 18 9 6V-46" pathLength="12"/>
      <path class="fleece" d="M-9-46V6Q0 18 9 6V-46" pathLength="12"/>
      <Head mood={mood}/>
    </g>
  </g>
}

// Sacks pile up on the left and the right in turn.
fn pannier(at: Int) -> Text {
  side = if at % 2 == 0 { -1 } else { 1 }
  layer = at / 2
  "translate({side * (36 + layer * 3)} {-20 - layer * 21}) rotate({side * (10 - layer * 5)})"
}

view Head(mood: Mood) {
  for side in [-1, 1] {
    <g transform="scale({side} 1) translate(12 -74)">
      <g class="ear">
        <path class="hide" d="M-5 0Q-5-16 2-28 13-16 6 2Z"/>
        <circle class="tassel" cx="4" cy="-25" r="4.5"/>
      </g>
    </g>
  }
  <ellipse class="hide face" cy="-61" rx="22" ry="20"/>
  <path class="hide" d="M-13-76a6 6 0 0 1 6-8 8 8 0 0 1 14 0 6 6 0 0 1 6 8"/>
  <ellipse class="muzzle" cy="-50" rx="12" ry="10"/>
  <path class="line" d="M-4-56l4 3 4-3M0-53v5"/>
  <path class="line mouth" d={mood.mouth}/>
  if mood == :content {
    <path class="line" d="M-15-64q4-6 8 0M15-64q-4-6-8 0"/>
  } else {
    <g class="eyes">
      for x in [-11, 11] {
        <circle class="eye" cx={x} cy="-66" r="5"/>
        <circle class="pupil" cx={x} cy="-66" r="3"/>
      }
    </g>
    <path class="line eyebrows" d={mood.eyebrows}/>
  }
}
