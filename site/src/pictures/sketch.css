.sketch { width: 6rem; stroke: var(--ink); stroke-width: 1.5 }
line { stroke: #d9483b; stroke-width: 2.5 }
circle { fill: #fffaf0 }
.at-gate { fill: var(--gold) }
rect { fill: #2f8f9d }
