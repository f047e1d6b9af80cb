.knot { outline: none; cursor: grab; -webkit-tap-highlight-color: transparent }
.reach { fill: transparent; stroke-width: 4 }
.suggested .reach { fill: #fff3b0aa; stroke: #c77700 }
.knot:focus-visible .reach { stroke: var(--foreground) }

.bead { transform: scale(var(--zoom)); transition: scale 0.15s }

/* A knot that follows the pointer lets a press through to whoever is beneath it. */
.carried { pointer-events: none }
.held .bead { scale: 1.4 }

@media (hover: hover) {
  .knot:hover .bead { scale: 1.4 }
}
