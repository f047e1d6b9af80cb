.wool-0 { --wool: #fffaf0; --lag: -0.4s }
.wool-1 { --wool: #e2a878; --lag: -1.9s }
.wool-2 { --wool: #cfcad0; --lag: -3.1s }
.wool-3 { --wool: #a98068; --lag: -4.6s }
.blanket-0 { --dye: #d6336c }
.blanket-1 { --dye: #128c8c }
.blanket-2 { --dye: #e8590c }
.blanket-3 { --dye: #3566c8 }
.blanket-4 { --dye: #7f45b8 }

.figure { stroke-linecap: round; stroke-linejoin: round }
.shadow { fill: #0002 }
.legs { stroke: var(--wool); stroke-width: 9 }
.legs.outline { stroke: var(--ink); stroke-width: 13 }

/* A dotted stroke with fat round dots makes an edge woolly. */
.fleece { fill: var(--wool); stroke: var(--wool); stroke-width: 16; stroke-dasharray: 0 1 }
.fleece.outline { stroke: var(--ink); stroke-width: 20 }

.hide { fill: var(--wool); stroke: var(--ink); stroke-width: 2; transition: fill 0.2s }
.blanket, .tassel { fill: var(--dye); stroke: var(--ink); stroke-width: 2 }
.weave { fill: none; stroke: #ffe08a; stroke-width: 2.5 }
.muzzle { fill: #f6e3d0; stroke: var(--ink); stroke-width: 1.2 }
.line { fill: none; stroke: var(--ink); stroke-width: 2 }
.eyebrows { stroke-width: 3.5 }
.eye { fill: #fff }
.pupil { fill: #24140c; transition: translate 0.2s }
.ear { transition: rotate 0.2s }
.neck { transition: translate 0.2s }

.sulky .ear { rotate: 32deg }
.sulky .pupil { translate: -2px 0 }
.indignant .ear { rotate: 72deg }
.indignant .neck { translate: 0 -9px }
.indignant .face { fill: color-mix(in srgb, var(--wool) 35%, #f4504a) }
.indignant .mouth { fill: var(--ink) }

@media (prefers-reduced-motion: no-preference) {
  .eyes { transform-origin: 0 -66px; animation: blink 5.5s var(--lag) infinite step-end }
  .indignant .torso { animation: bristle 0.14s infinite alternate }
}

@keyframes blink {
  97% { scale: 1 0.1 }
}

@keyframes bristle {
  from { rotate: -5deg }
  to { rotate: 5deg }
}
