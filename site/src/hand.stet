// Turns a mouse, a pen, a finger or the keys into strokes and taps.
import browser
import extra/gestures
import ./beacon_tool
import ./point { Point }
import ./screen { Screen }
import ./show
import ./strokes
import ./studio

// A tap finds a microbe that's within this many pixels, and so a stroke's end finds its start.
const reach_pixels = 18.0

// How far an arrow key moves the brush, in the tank's units.
const key_stride = 3.0

// The one pointer that's followed, and where its stroke has got to. Any other is ignored until this
// one lifts, so a resting palm doesn't scribble.
data Grip { id: Int, start: Point, point: Point, farthest: F64 = 0.0 }

var grip: Grip? = none
var pointers = gestures.Pointers.new()

// Whether Tune was open as the latest press began.
var was_tuning = false

// Where to outline the brush.
pub var hover: Point? = none

// The latest tap, which is numbered so that its ripple starts afresh.
pub data Ripple { number: Int, point: Point }

pub var ripple: Ripple? = none

fn screen_of(event: PointerEvent) -> Screen { Screen { width: event.width, height: event.height } }

fn point_of(event: PointerEvent) -> Point {
  kept_inside(screen_of(event).to_tank(show.tank.mesh.value, Point { x: event.x, y: event.y }))
}

// A stroke that leaves the tank runs along its side, so a loop that spills over is still closed.
fn kept_inside(point: Point) -> Point {
  mesh = show.tank.mesh
  Point { x: point.x.clamp(0.5, mesh.width - 0.5), y: point.y.clamp(0.5, mesh.height - 0.5) }
}

// Tune has closed by the time that a press comes to the tank, so this hears it first, at the
// window.
pub fn watch_tune() {
  window.on_pointerdown(_ => @was_tuning = is_tune_open(), capture: true)
}

fn is_tune_open() -> Bool {
  document.element("button#tune").get_attribute("aria-expanded") == "true"
}

// A press that closes Tune takes no grip, so it neither taps nor goes on into a stroke.
pub fn press(event: PointerEvent) {
  if @was_tuning or event.button != 0 or (@grip is some(held) and held.id != event.id) { return }
  @grip = Grip { id: event.id, start: point_of(event), point: point_of(event) }
  @pointers.press(event)
}

pub fn move(event: PointerEvent) {
  @hover = if event.touch { none } else { point_of(event) }
  held = @grip else return
  if held.id != event.id or @pointers.move(event) is none { return }
  point = point_of(event)
  strokes.draw(held.point, point)
  @grip = Grip { ..held, point, farthest: max(held.farthest, held.start.distance(point)) }
}

pub fn lift(event: PointerEvent) {
  held = @grip else return
  if held.id != event.id { return }
  @grip = none
  reach = reach_pixels / screen_of(event).scale(show.tank.mesh.value)
  if @pointers.lift(event) { return tap_with_ripple(point_of(event), reach) }
  near_start = 2.0 * reach
  has_come_back = held.point.distance(held.start) < reach and held.farthest > near_start
  if has_come_back { strokes.close_gap(held.point, held.start, near_start) }
  strokes.finish()
}

fn tap_with_ripple(point: Point, reach: F64) {
  @ripple = Ripple { number: (@ripple?.number else 0) + 1, point }
  studio.tap(point, reach)
}

// An interrupted stroke is kept as far as it got.
pub fn cancel(event: PointerEvent) {
  if @grip?.id != event.id { return }
  @grip = none
  @pointers.cancel(event)
  strokes.finish()
}

pub fn leave() { @hover = none }

// The arrow keys move the brush, and draw with it while Shift is held. Enter taps.
pub fn press_key(event: KeyEvent) {
  if event.ctrl or event.meta or event.alt { return }
  from = @hover else show.tank.mesh.center()
  if event.key == "Enter" {
    strokes.finish()
    tap_with_ripple(from, key_stride)
    if not beacon_tool.picked.is_empty() { Window.focus("beat") }
    return
  }

  arrow = arrow_of(event.key) else return
  event.prevent_default()
  to = kept_inside(from + screen_of_canvas().to_tank_direction(arrow) * key_stride)
  if event.shift { strokes.draw(from, to) } else { strokes.finish() }
  @hover = to
}

pub fn release_key(event: KeyEvent) {
  if event.key == "Shift" { let_go() }
}

// Ends a stroke that the keys were drawing.
pub fn let_go() {
  if @grip is none { strokes.finish() }
}

pub fn screen_of_canvas() -> Screen {
  box = document.element("canvas#tank").get_bounding_client_rect()
  Screen { width: box.width, height: box.height }
}

table arrow_of(key: Str) -> Point? {
  "ArrowLeft"  => Point { x: -1.0 }
  "ArrowRight" => Point { x: 1.0 }
  "ArrowUp"    => Point { y: -1.0 }
  "ArrowDown"  => Point { y: 1.0 }
  else         => none
}
