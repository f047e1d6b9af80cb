.cart { stroke: var(--ink); stroke-width: 2; stroke-linecap: round; stroke-linejoin: round }
.shadow { fill: #0002; stroke: none }
.prop { stroke-width: 6 }
.boards { fill: #2f8f9d }
.seams { stroke: #1f6872 }
.rail { fill: #d9483b }
.wheel { fill: #f0c05a; stroke-width: 4.5 }

.count {
  fill: light-dark(var(--ink), #fff6e4);
  stroke: var(--earth);
  stroke-width: 0.45em;
  paint-order: stroke;
  font-weight: 700;
  text-anchor: middle;
  scale: var(--zoom, 1);
  transform-origin: 0 52px;
}
