// The cart, with the sacks that have come back to it.
import ./sack { Sack }

// Where the first few sacks lie. The rest are out of sight, and only the label counts them.
const heap = [(-30, -28), (0, -29), (30, -28), (-15, -47), (15, -47), (0, -65)]

pub view Cart(returned: Int, label_y: Int = 78) {
  <g class="cart">
    <ellipse class="shadow" cy="48" rx="52" ry="8"/>
    <path class="prop" d="M38 14v32"/>
    for at in reverse 0..min(returned, heap.size) {
      <g transform="translate({heap[at].0} {heap[at].1})"><Sack/></g>
    }
    <path class="boards" d="M-52-16H52L46 22H-46Z"/>
    <path class="seams" d="M-49-3H49M-47 10H47"/>
    <rect class="rail" x="-56" y="-20" width="112" height="8" rx="4"/>
    <circle class="wheel" cx="-10" cy="25" r="22"/>
    <path class="spokes" d="M-10 4v42M-31 25h42M-25 10l30 30M5 10l-30 30"/>
    <circle class="rail" cx="-10" cy="25" r="6"/>
    <text class="count" y={label_y}>"Cart: {returned}"</text>
  </g>
}
