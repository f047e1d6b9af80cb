// The tag under a llama, which has a slot for each sack up to its limit, and a mark after the last
// one that it wants.
import ../rules/llama { Llama }
import ./sack { Sack }

const slot_width = 22
const mark_width = 6

// These differ in outline and darkness as well as in color.
table Fit | corner_radius: Int {
  short   | 13
  right   | 13
  surplus | 1
}

fn fit_of(llama: Llama, load: Int) -> Fit {
  if load < llama.wants { :short } else if load == llama.wants { :right } else { :surplus }
}

// A narrow label takes two lines.
pub view LoadTag(llama: Llama, load: Int, is_narrow: Bool = false) {
  fit = fit_of(llama, load)
  width = llama.limit * slot_width + mark_width + 10
  left = -width / 2
  request = if fit == :right { "has {load} ✓" } else { "wants {llama.wants}" }

  <g class="tag {fit.name}" class.over={load > llama.limit}>
    <rect class="plate" x={left} y="52" width={width} height="26" rx={fit.corner_radius}/>
    for slot in 0..max(llama.limit, load) {
      is_wanted = slot < llama.wants
      x = left + 16 + slot * slot_width + (if is_wanted { 0 } else { mark_width })
      <g transform="translate({x} 66) scale(0.58)">
        if slot >= load {
          <circle class="slot" class.wanted={is_wanted} cy="-1" r="11"/>
        } else {
          <Sack/>
          if not is_wanted { <path class="cross" d="M-13-14L13 12M13-14L-13 12"/> }
        }
      </g>
    }
    <path class="mark" d="M{left + 8 + llama.wants * slot_width} 50V80"/>
    <text class="request" y={if is_narrow { 96 } else { 98 }}>
      "{llama.name} "
      if is_narrow { <tspan x="0" dy="17">{request}</tspan> } else { "{request}" }
    </text>
  </g>
}
