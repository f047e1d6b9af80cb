.rating { flex: none; width: 3em; height: 1em }
path { fill: #8882; stroke: #8888; stroke-width: 1.5; stroke-linejoin: round }
.earned { fill: var(--gold); stroke: #8a5a10 }
