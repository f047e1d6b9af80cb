.rope { fill: none; pointer-events: none }
.edge { stroke: var(--ink); stroke-width: 9; stroke-linecap: round }
.strands { stroke: #fff0cf; stroke-width: 5.5; stroke-linecap: round }
.twist { stroke: #d9483b; stroke-width: 5.5; stroke-dasharray: 6 7 }
.ball { fill: #d9483b; stroke: var(--ink); stroke-width: 2 }
.windings { fill: none; stroke: #fff0cf; stroke-width: 2; stroke-linecap: round }
