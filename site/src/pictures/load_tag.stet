// The tag under a llama, which has a slot for each sack up to its limit.
import ../rules/llama { Llama }
import ./sack { Sack }

const slot_width = 22

pub view LoadTag(llama: Llama, load: Int) {
  width = llama.limit * slot_width + 10
  left = -width / 2

  <g class="tag" class.right={load == llama.wants} class.over={load > llama.limit}>
    <rect class="plate" x={left} y="52" width={width} height="26" rx="13"/>
    for slot in 0..max(llama.limit, load) {
      <g transform="translate({left + 16 + slot * slot_width} 66) scale(0.58)">
        if slot < load { <Sack/> } else { <circle class="slot" cy="-1" r="11"/> }
      </g>
    }
    <text class="request" y="98">
      if load == llama.wants {
        "{llama.name} has {load} ✓"
      } else {
        "{llama.name} wants {llama.wants}"
      }
    </text>
  </g>
}
