.herder { stroke: var(--ink); stroke-width: 2; stroke-linecap: round; stroke-linejoin: round }
.shadow { fill: #0002; stroke: none }
.legs { fill: none; stroke-width: 9 }
.skin { fill: #cf9165 }
.poncho { fill: #c92f4a }
.hat { fill: #128c8c }
.stripe { fill: none; stroke-width: 5 }
.gold { stroke: var(--gold) }
.teal { stroke: #5fd0c5 }
.knit { stroke: #ffe08a; stroke-width: 2.5 }
.features { fill: none; stroke-width: 2.8 }
