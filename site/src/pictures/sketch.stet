// A small diagram of a corral, with a dot for each llama and a square for the cart.
import ../rules/corral { Corral }
import ../rules/llama { Spot }
import ../stage { Point }

pub view Sketch(corral: Corral) {
  <svg class="sketch" viewBox="-10 -9 110 54" aria-hidden="true">
    for at, rope in corral.ropes key at {
      (one, other) = (place(corral.spot(rope.one)), place(corral.spot(rope.other)))
      <line x1={one.x} y1={one.y} x2={other.x} y2={other.y}/>
    }
    for at, llama in corral.herd key at {
      <circle class.at-gate={llama.is_at_gate()} transform={place(llama.spot).translation()} r="6"/>
    }
    <rect transform={place(corral.cart).translation()} x="-6" y="-6" width="12" height="12" rx="2"/>
  </svg>
}

fn place(spot: Spot) -> Point {
  Point { x: F64(spot.column) * 15.0, y: F64(spot.row) * 18.0 }
}
