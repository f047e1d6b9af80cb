.workshop { display: grid; grid-template: minmax(0, 1fr) / minmax(0, 1fr); position: absolute; inset: 0 }
.field { width: 100%; height: 100%; touch-action: manipulation; user-select: none; -webkit-user-select: none }

.vacancy, .invitation { stroke: light-dark(#7a5c3c, #e6d2b4); stroke-linecap: round }
.vacancy { fill: #fff2; stroke-width: 4; stroke-dasharray: 3 12 }
.invitation { stroke-width: 6 }
