// The flags that are strung across the sky when a herd is ready.

const swag_width = 368.0
const sag = 40.0
const flags_per_swag = 8

pub view Bunting() {
  <g class="bunting" aria-hidden="true">
    for swag in -3..7 {
      <g transform="translate({F64(swag) * swag_width} 0)">
        <path class="string" d="M0 0Q{swag_width / 2.0} {2.0 * sag} {swag_width} 0"/>
        for flag in 0..flags_per_swag {
          <path class="dye-{flag % 4}" transform={hanging(flag)} d="M-18 0H18L0 38Z"/>
        }
      </g>
    }
  </g>
}

// Puts a flag on the string's parabola, and tilts it to match.
fn hanging(flag: Int) -> Text {
  along = (F64(flag) + 0.5) / F64(flags_per_swag)
  "translate({along * swag_width} {4.0 * sag * along * (1.0 - along)}) rotate({23.0 - 46.0 * along})"
}
