import ../curve { Curve }

pub view RopeLine(curve: Curve) {
  <g class="rope">
    <path class="edge" d={curve.path()}/>
    <path class="strands" d={curve.path()}/>
    <path class="twist" d={curve.path()}/>
  </g>
}
