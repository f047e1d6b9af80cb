.workshop { display: grid; grid-template: auto 1fr / minmax(0, 1fr); height: 100% }
.ground { position: relative; min-height: 15rem }
.field { touch-action: manipulation }

/* A short phone scrolls a little, so that the field is as large as a corral of the trail. */
@media (orientation: portrait) {
  .ground { min-height: 390px }
}

.vacancy, .invitation { stroke: light-dark(#7a5c3c, #e6d2b4); stroke-linecap: round }
.vacancy { fill: #fff2; stroke-width: 4; stroke-dasharray: 3 12 }
.invitation { stroke-width: 6 }
