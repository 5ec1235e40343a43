// Turns a mouse, a pen or a finger into strokes and taps.
import extra/gestures
import ./point { Point }
import ./screen { Screen }
import ./show
import ./studio

// A tap finds a microbe that's within this many pixels.
const tap_reach = 18.0

// The one pointer that's followed, and where its stroke has got to. Any other is ignored until this
// one lifts, so a resting palm doesn't scribble.
data Grip { id: Int, point: Point }

var grip: Grip? = none
var pointers = gestures.Pointers.new()

// Where to outline the brush.
pub var hover: Point? = none

// The latest tap, which is numbered so that its ripple starts afresh.
pub data Ripple { number: Int, point: Point }

pub var ripple: Ripple? = none

fn screen_of(event: PointerEvent) -> Screen { Screen { width: event.width, height: event.height } }

// A stroke that leaves the tank runs along its side, so a loop that spills over is still closed.
fn point_of(event: PointerEvent) -> Point {
  mesh = show.tank.mesh
  point = screen_of(event).to_tank(mesh.value, Point { x: event.x, y: event.y })
  Point { x: point.x.clamp(0.5, mesh.width - 0.5), y: point.y.clamp(0.5, mesh.height - 0.5) }
}

pub fn press(event: PointerEvent) {
  if event.button != 0 or (@grip is some(held) and held.id != event.id) { return }
  @grip = Grip { id: event.id, point: point_of(event) }
  @pointers.press(event)
}

pub fn move(event: PointerEvent) {
  @hover = if event.touch { none } else { point_of(event) }
  held = @grip else return
  if held.id != event.id or @pointers.move(event) is none { return }
  studio.draw(held.point, point_of(event))
  @grip = Grip { id: event.id, point: point_of(event) }
}

pub fn lift(event: PointerEvent) {
  if @grip?.id != event.id { return }
  @grip = none
  if not @pointers.lift(event) { return studio.end_stroke() }
  @ripple = Ripple { number: (@ripple?.number else 0) + 1, point: point_of(event) }
  studio.tap(point_of(event), tap_reach / screen_of(event).scale(show.tank.mesh.value))
}

// An interrupted stroke is kept as far as it got.
pub fn cancel(event: PointerEvent) {
  if @grip?.id != event.id { return }
  @grip = none
  @pointers.cancel(event)
  studio.end_stroke()
}

pub fn leave() { @hover = none }
