// Follows the pointer while it holds a knot. A knot can be dragged to its new post, or pressed once
// and carried there.
import ./rules/ropes { Knot }
import ./session
import ./stage { Point, Stage }

// A press that moves fewer pixels than this isn't a drag.
const wobble = 10.0

// The click that ends a mouse's press comes within this many milliseconds of its release.
const click_lag = 100.0

data Press { pointer_id: Int, start: Point, was_held: Bool }

var press: Press? = none

// When a press on a knot ended, if its click is still to come.
var released_at: F64? = none

// Where the loose end is on the stage, once the pointer has moved it.
pub var loose_end: Point? = none

pub fn toggle(knot: Knot) {
  (@press, @loose_end) = (none, none)
  if session.held == knot { session.let_go() } else { session.pick_up(knot) }
}

// A screen reader may send a click and nothing else. One that ends a press has been counted
// already.
pub fn click(knot: Knot, event: PointerEvent) {
  if event.touch { return }
  if @released_at.take() is some(time) and event.time_stamp - time < click_lag { return }
  toggle(knot)
}

pub fn take_by_pointer(knot: Knot, event: PointerEvent) {
  if event.button != 0 { return }
  @press = Press { pointer_id: event.id, start: on_screen(event), was_held: session.held == knot }
  @loose_end = none
  session.pick_up(knot)
}

// The events here and below are the board's own.
pub fn follow(event: PointerEvent, stage: Stage) {
  if session.held is none { return }
  if @press is some(press) {
    if press.pointer_id != event.id { return }
    if @loose_end is none and press.start.distance_to(on_screen(event)) < wobble { return }
  }

  @loose_end = on_stage(event, stage)
}

pub fn release(event: PointerEvent, stage: Stage) {
  ended = @press else return
  if ended.pointer_id != event.id { return }
  @press = none
  if not event.touch { @released_at = event.time_stamp }
  if @loose_end is none {
    // It wasn't a drag, and a second press puts a knot back.
    if ended.was_held { session.let_go() }
  } else if stage.post_at(on_stage(event, stage)) is some(post) {
    session.tie_to(post)
  } else {
    session.let_go()
  }
}

pub fn cancel() {
  @press = none
  session.let_go()
}

fn on_screen(event: PointerEvent) -> Point { Point { x: event.client_x, y: event.client_y } }

fn on_stage(event: PointerEvent, stage: Stage) -> Point {
  stage.point_under(Point { x: event.x, y: event.y }, Point { x: event.width, y: event.height })
}
