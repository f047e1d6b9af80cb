// Where everything stands in the picture. On a wide screen the gate is on the left, and on a tall
// one the corral is turned so that the gate is at the top.
import ./rules/corral { Corral }
import ./rules/draft { Draft }
import ./rules/llama { Llama, Spot }
import ./rules/ropes { Post }

// The pixels of a phone's height that the board doesn't get.
const masthead_and_panel = 210.0

pub data Point { x: F64 = 0.0, y: F64 = 0.0 }
pub Point is vector

pub fn Point.distance_to(self, other: Point) -> F64 { (@x - other.x).hypot(@y - other.y) }

// An SVG transform that puts a drawing's origin at this point.
pub fn Point.translation(self) -> Text { "translate({@x.round()} {@y.round()})" }

pub data Pen { left: F64, top: F64, right: F64, bottom: F64 }

// Where each spot stands. `first` is the place of column 0, in the first row that's in use.
pub data Grid { first_row: Int, first: Point, column_step: Point, row_step: Point }

pub fn Grid.place(self, spot: Spot) -> Point {
  @first + @column_step * F64(spot.column) + @row_step * F64(spot.row - @first_row)
}

pub data Stage {
  is_tall: Bool,
  size: Point,
  pen: Pen,
  gate: Point,
  // How far the gateway is widened to each side, so that the llamas in reach stay nearest to it.
  gate_spread: F64 = 0.0,
  herder: Point,
  grid: Grid,
  cart: Point,
  llamas: List<Point>,
  // How much the tags, labels and knots are enlarged, to make up for a small picture.
  zoom: F64,
}

// A corral's wall only goes round the spots that are taken.
pub fn Stage.new(corral: Corral, window: Point) -> Stage {
  taken = corral.posts().map(post => corral.spot(post))
  fitted_to(window, extent_of(taken), corral.herd, corral.cart)
}

// A draft's goes round its whole field.
pub fn Stage.for_draft(draft: Draft, window: Point) -> Stage {
  fitted_to(window, extent_of(draft.field()), draft.herd, draft.cart)
}

// The first row that's in use, and the last column and row, counted from there.
data Extent { first_row: Int, last: Point }

fn extent_of(spots: [Spot]) -> Extent {
  first_row = spots.map(spot => spot.row).min() else panic("there's always a cart")
  var last = Point {}
  for spot in spots {
    last = Point { x: max(last.x, F64(spot.column)), y: max(last.y, F64(spot.row - first_row)) }
  }

  Extent { first_row, last }
}

fn fitted_to(window: Point, extent: Extent, herd: [Llama], cart: Spot) -> Stage {
  if window.y > window.x {
    tall_stage(extent, herd, cart, window.y)
  } else {
    wide_stage(extent, herd, cart)
  }
}

fn wide_stage(extent: Extent, herd: [Llama], cart: Spot) -> Stage {
  last = extent.last
  column_width = if last.y == 0.0 { 125.0 } else if last.x <= 4.0 { 185.0 } else { 175.0 }
  headroom = if last.y == 0.0 { 165.0 } else { 112.0 }
  first = Point { x: 345.0, y: 125.0 + headroom }
  pen = Pen {
    left: 205.0,
    top: 125.0,
    right: first.x + last.x * column_width + 125.0,
    bottom: first.y + last.y * 185.0 + max(headroom, 142.0),
  }

  grid = Grid {
    first_row: extent.first_row,
    first,
    column_step: Point { x: column_width },
    row_step: Point { y: 185.0 },
  }

  gate = Point { x: pen.left, y: (pen.top + pen.bottom) / 2.0 }
  Stage {
    is_tall: false,
    size: Point { x: pen.right + 50.0, y: pen.bottom + 28.0 },
    pen,
    gate,
    herder: gate - Point { x: 45.0 },
    grid,
    cart: grid.place(cart),
    llamas: herd.map(llama => grid.place(llama.spot)),
    zoom: 1.0,
  }
}

// A tall stage is laid out for a phone that's 375 pixels wide, at two units to a pixel. If it's too
// long for the window it has to be drawn smaller, and the zoom makes up for that.
fn zoom_to_fit(stage_height: F64, window_height: F64) -> F64 {
  // Below 600 pixels, any more zoom would push each label into the llama beneath.
  board_height = max(window_height, 600.0) - masthead_and_panel
  max(stage_height / board_height / 2.0, 1.0)
}

// The herd spreads sideways by the zoom too, which makes room for the larger labels and knots.
fn tall_stage(extent: Extent, herd: [Llama], cart: Spot, window_height: F64) -> Stage {
  last = extent.last
  bottom = 275.0 + last.x * 122.0 + 152.0
  height = bottom + 20.0
  zoom = zoom_to_fit(height, window_height)
  (width, row_width) = (750.0 * zoom, 260.0 * zoom)
  first = Point { x: (width - last.y * row_width) / 2.0, y: 275.0 }
  pen = Pen { left: 18.0, top: 150.0, right: width - 18.0, bottom }
  grid = Grid {
    first_row: extent.first_row,
    first,
    column_step: Point { y: 122.0 },
    row_step: Point { x: row_width },
  }

  gate = Point { x: width / 2.0, y: pen.top }
  Stage {
    is_tall: true,
    size: Point { x: width, y: height },
    pen,
    gate,
    gate_spread: row_width - 190.0,
    herder: gate - Point { y: 50.0 },
    grid,
    cart: grid.place(cart),
    llamas: herd.map(llama => grid.place(llama.spot)),
    zoom,
  }
}

pub fn Stage.distance_to_gate(self, point: Point) -> F64 {
  max((point.x - @gate.x).abs() - @gate_spread, 0.0).hypot(point.y - @gate.y)
}

// The size of the labels' type, before the zoom.
pub fn Stage.label_size(self) -> Int {
  if @is_tall { 23 } else { 17 }
}

// The radius of the target round a knot.
pub fn Stage.knot_reach(self) -> F64 {
  if @is_tall { 25.0 * @zoom } else { 27.0 }
}

pub fn Stage.place(self, post: Post) -> Point {
  match post {
    :cart => @cart
    :llama(llama) => @llamas[llama]
  }
}

// The post that a knot would be tied to, if it were dropped here.
pub fn Stage.post_at(self, point: Point) -> Post? {
  if is_over(point, @cart) { return :cart }
  :llama(try @llamas.find_where(place => is_over(point, place)))
}

// This covers the whole of the ring that's drawn round a post, and none of its neighbor's.
fn is_over(point: Point, place: Point) -> Bool {
  (point.x - place.x).abs() < 85.0 and (point.y - place.y).abs() < 120.0
}

// The point of the stage that's under a pixel, when the stage is fitted and centered in a frame.
pub fn Stage.point_under(self, pixel: Point, frame: Point) -> Point {
  scale = min(frame.x / @size.x, frame.y / @size.y)
  (pixel - frame / 2.0) / scale + @size / 2.0
}
