import ../curve { Curve }

pub view RopeLine(curve: Curve) {
  <g class="rope">
    <path class="edge" d={curve.path()}/>
    <path class="strands" d={curve.path()}/>
    <path class="twist" d={curve.path()}/>
  </g>
}

pub view KnotFigure() {
  <circle class="ball" r="11"/>
  <path class="windings" d="M-7-4q7-2 12 8M-3-8q8 1 11 7M-8 2q5 0 7 6"/>
}
