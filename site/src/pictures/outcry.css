.outcry { rotate: -5deg; pointer-events: none }
path { fill: #fff; stroke: var(--ink); stroke-width: 2.5; stroke-linejoin: round }
text { fill: var(--alarm); font-size: 20px; font-weight: 800; text-anchor: middle }

@media (prefers-reduced-motion: no-preference) {
  .outcry { transform-origin: 0 32px; animation: blurt 0.2s cubic-bezier(0.3, 1.7, 0.6, 1) }
}

@keyframes blurt {
  from { scale: 0.2 }
}
