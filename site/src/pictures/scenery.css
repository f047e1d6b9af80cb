.zenith { stop-color: light-dark(#7cc0e4, #171a3c) }
.haze { stop-color: light-dark(#fdeccb, #8a5573) }
.sun { fill: light-dark(#fff6d2, #f3ecd6) }
.peaks { fill: light-dark(#8f8fbc, #3a3862) }
.snow { fill: light-dark(#fdfcff, #b9b6dc) }
.foothills { fill: light-dark(#9fa56b, #38474a) }
.plain { fill: light-dark(#bfbb6b, #45564a) }
.earth { fill: var(--earth) }
.flower { fill: light-dark(#d9486b, #c684a5) }

.tussock {
  fill: none;
  stroke: light-dark(#93944a, #607259);
  stroke-width: 2.5;
  stroke-linecap: round;
}

.stone { stroke: light-dark(#756a62, #33303c); stroke-width: 2 }
.shade-0 { fill: light-dark(#b4aba1, #6c6877) }
.shade-1 { fill: light-dark(#a1988f, #5e5a6a) }
.shade-2 { fill: light-dark(#c6beb2, #7a7583) }
