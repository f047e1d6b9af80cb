.plate { fill: #fffaf0; stroke: var(--ink); stroke-width: 2; transition: fill 0.2s }
.right .plate { fill: #a9e5b9 }
.over .plate { fill: #ff9a90 }
.slot { fill: #43291c1a; stroke: #43291c66; stroke-width: 2 }

.request {
  fill: light-dark(var(--ink), #fff6e4);
  stroke: var(--earth);
  stroke-width: 5;
  stroke-linejoin: round;
  paint-order: stroke;
  font-size: var(--label-size);
  font-weight: 700;
  text-anchor: middle;
}

.right .request { fill: light-dark(#175c37, #c4f5d0) }
