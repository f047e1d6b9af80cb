path { fill: none; stroke-linecap: round; stroke-linejoin: round }
.sack .cloth { fill: var(--burlap); stroke: var(--ink); stroke-width: 2 }
.crease { stroke: #96632a; stroke-width: 1.6 }
.tie { stroke: #fff3d6; stroke-width: 3 }

.missing-sack .cloth {
  fill: #fff9;
  stroke: var(--ink);
  stroke-width: 1.5;
  stroke-dasharray: 3 4;
  opacity: 0.75;
}
