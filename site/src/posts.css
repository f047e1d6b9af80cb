.plus circle { fill: var(--gold); stroke: var(--ink); stroke-width: 2.5 }
.plus path { stroke: var(--ink); stroke-width: 4; stroke-linecap: round }

@media (prefers-reduced-motion: no-preference) {
  .plus circle { animation: beckon 0.9s ease-in-out infinite alternate }
}

@keyframes beckon {
  to { scale: 1.15 }
}
