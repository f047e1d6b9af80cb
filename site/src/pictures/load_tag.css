.tag { scale: var(--zoom, 1); transform-origin: 0 52px }
.plate { fill: #fffaf0; stroke: var(--ink); stroke-width: 2; transition: fill 0.2s }
.short .plate { stroke-dasharray: 6 4 }
.right .plate { fill: #7fd39a }
.surplus .plate { fill: #5c1a22 }
.over .plate { fill: var(--alarm) }
.slot { fill: #43291c1a; stroke: #43291c66; stroke-width: 2 }
.wanted { fill: none; stroke: var(--ink); stroke-width: 4 }
.cross { stroke: #fff; stroke-width: 5; stroke-linecap: round }
.mark { stroke: var(--ink); stroke-width: 4; stroke-linecap: round }
.surplus .slot { fill: #fff3; stroke: #fff9 }
.surplus .mark { stroke: #fff }

/* The outline hides any rope that passes behind the letters. */
.request {
  fill: light-dark(var(--ink), #fff6e4);
  stroke: var(--earth);
  stroke-width: 0.45em;
  stroke-linejoin: round;
  paint-order: stroke;
  font-weight: 700;
  text-anchor: middle;
}

/* A second line's mustn't hide the tails of the letters above. */
.request tspan { stroke-width: 0.15em }
.right .request { fill: light-dark(#175c37, #c4f5d0) }
