.post { outline: none; -webkit-tap-highlight-color: transparent }
.loadable, .welcoming { cursor: pointer }
.halo { fill: transparent; stroke-width: 4; transition: fill 0.15s }
.welcoming .halo { fill: #c9f5d366; stroke: var(--ready); stroke-dasharray: 10 8 }
.suggested .halo { fill: #fff3b088; stroke: #c77700 }
.troubled .halo { fill: #ff9a9066; stroke: var(--alarm) }
[aria-pressed=true] .halo { stroke-width: 10 }
.post:focus-visible .halo { stroke: var(--foreground) }

@media (hover: hover) {
  .loadable:hover .halo { fill: #fff4 }
  .welcoming:hover .halo { fill: #c9f5d3cc }
}

@media (prefers-reduced-motion: no-preference) {
  .dancing { animation: hop 0.3s ease-out 12 alternate }
}

@keyframes hop {
  to { translate: 0 -20px }
}
