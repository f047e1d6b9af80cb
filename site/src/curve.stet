// The line that a slack rope takes between two points.
import ./rules/ropes { Post }
import ./stage { Point, Stage }

pub data Curve { start: Point, bend: Point, end: Point }

// A rope sags a little. One that runs straight down the screen swings out to the side, so that it
// shows between one llama's tag and the next one's head.
pub fn Curve.between(stage: Stage, from: Post, to: Post) -> Curve {
  (start, end) = (stage.place(from), stage.place(to))
  outward = if start.x < stage.size.x / 2.0 { -1.0 } else { 1.0 }
  sag = if stage.is_tall { 4.0 } else { 20.0 }
  slack = if start.x == end.x {
    Point { x: 160.0 * stage.zoom * outward }
  } else {
    Point { y: sag }
  }

  Curve { start, bend: (start + end) / 2.0 + slack, end }
}

// A rope that's untied at one end droops more.
pub fn Curve.loose(start: Point, end: Point) -> Curve {
  Curve { start, bend: (start + end) / 2.0 + Point { y: 60.0 }, end }
}

pub fn Curve.path(self) -> Text {
  "M{@start.x} {@start.y}Q{@bend.x} {@bend.y} {@end.x} {@end.y}"
}

pub fn Curve.point_at(self, fraction: F64) -> Point {
  rest = 1.0 - fraction
  @start * (rest * rest) + @bend * (2.0 * rest * fraction) + @end * (fraction * fraction)
}

// The knot for the rope's start, which is far enough along to be clear of the llama there. On a
// rope that runs straight down, it stops short of where a slanting rope's knot would be.
pub fn Curve.knot(self) -> Point {
  if @start.x == @end.x { return @point_at(0.21) }
  is_level = (@start.y - @end.y).abs() < 1.0
  @point_at(if is_level { min(76.0 / @start.distance_to(@end), 0.4) } else { 0.4 })
}
