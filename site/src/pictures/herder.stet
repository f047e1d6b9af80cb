// The herder, in a poncho and a knitted hat, beside a pile of sacks that never runs out.
import ./sack { Sack }

const pile = [(-70, 8), (-84, 34), (-56, 36)]

pub view Herder() {
  <g class="herder" aria-hidden="true">
    <ellipse class="shadow" cx="-30" cy="48" rx="76" ry="8"/>
    for at, (x, y) in pile key at {
      <g transform="translate({x} {y}) scale(1.1)"><Sack/></g>
    }
    <path class="legs" d="M-10 20v24h-5M10 20v24h7"/>
    <circle class="skin" cx="-37" cy="6" r="7"/>
    <circle class="skin" cx="37" cy="6" r="7"/>
    <path class="poncho" d="M-14-32H14L40 2 0 32-40 2Z"/>
    <path class="stripe gold" d="M-31-3L0 20 31-3"/>
    <path class="stripe teal" d="M-24-11L0 7 24-11"/>
    <HerderFace/>
  </g>
}

pub view HerderFace() {
  <g class="herder">
    <circle class="skin" cy="-46" r="19"/>
    <path class="hat" d="M-21-32Q-28-68 0-82 28-68 21-32L15-52H-15Z"/>
    <path class="stripe knit" d="M-16-58l5-6 5 6 6-6 6 6 5-6 5 6"/>
    <circle class="poncho" cy="-84" r="6"/>
    <path class="features" d="M-6-46v2M8-46v2M-4-37q5 4 10 0"/>
  </g>
}
