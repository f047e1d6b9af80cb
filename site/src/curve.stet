// The line that a slack rope takes between two points.
import ./stage { Point }

pub data Curve { start: Point, bend: Point, end: Point }

// A rope sags a little. One that runs straight down the screen swings out to the side, so that it
// shows between one llama's tag and the next one's head.
pub fn Curve.new(start: Point, end: Point) -> Curve {
  slack = if start.x == end.x { Point { x: 165.0 } } else { Point { y: 20.0 } }
  Curve { start, bend: (start + end) / 2.0 + slack, end }
}

pub fn Curve.path(self) -> Text {
  "M{@start.x} {@start.y}Q{@bend.x} {@bend.y} {@end.x} {@end.y}"
}

pub fn Curve.point_at(self, fraction: F64) -> Point {
  rest = 1.0 - fraction
  @start * (rest * rest) + @bend * (2.0 * rest * fraction) + @end * (fraction * fraction)
}

// The knot for the rope's start, which is far enough along to be clear of the llama there.
pub fn Curve.knot(self) -> Point {
  is_level = (@start.y - @end.y).abs() < 1.0
  @point_at(if is_level { min(76.0 / @start.distance_to(@end), 0.4) } else { 0.4 })
}
