// A sack, centered on the origin. A missing one is only an outline.
pub view Sack(is_missing: Bool = false) {
  <g class={if is_missing { "missing-sack" } else { "sack" }}>
    <path class="cloth" d="M-4-9L-8-17Q0-14 8-17L4-9Q16-4 16 7 16 14 0 14-16 14-16 7-16-4-4-9Z"/>
    if not is_missing {
      <path class="crease" d="M-8 1q-2 4-1 7M8 1q2 4 1 7"/>
      <path class="tie" d="M-5-9H5"/>
    }
  </g>
}
