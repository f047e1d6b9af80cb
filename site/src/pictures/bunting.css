.bunting { stroke: var(--ink); stroke-width: 2; stroke-linejoin: round }
.string { fill: none }
.dye-0 { fill: #d6336c }
.dye-1 { fill: var(--gold) }
.dye-2 { fill: #128c8c }
.dye-3 { fill: #fff0cf }

@media (prefers-reduced-motion: no-preference) {
  .bunting { animation: unfurl 0.7s cubic-bezier(0.3, 1.6, 0.6, 1) }
}

@keyframes unfurl {
  from { translate: 0 -110px; opacity: 0 }
}
