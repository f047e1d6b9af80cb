/* Without motion, a sack just shows halfway to where it's going. */
.flight { translate: calc(var(--across) / 2) calc(var(--down) / 2); pointer-events: none }

@media (prefers-reduced-motion: no-preference) {
  .flight { animation: travel var(--time) linear both }
  .arc { animation: rise calc(var(--time) / 2) cubic-bezier(0.33, 0.67, 0.67, 1) 2 alternate }
  .tumble { scale: 1.15; animation: tumble var(--time) linear }
}

@keyframes travel {
  from { translate: 0 0 }
  to { translate: var(--across) var(--down) }
}

@keyframes rise {
  to { translate: 0 -70px }
}

@keyframes tumble {
  to { rotate: 1turn }
}
