// What a person can do at a single go: a tap, a new Rest, Clear, opening a drawing, Undo and Redo.
import ./address
import ./beacon_tool
import ./changes
import ./drawing { Drawing }
import ./keepsake
import ./narrator
import ./point { Point }
import ./remarks
import ./scenes { Scene }
import ./show
import ./snapshot { Snapshot }
import ./strokes
import ./tank { Rest }
import ./tools
import ./versions

// A key or another finger can come in the middle of a gesture, which is then a change of its own.
fn finish_gesture() {
  strokes.finish()
  beacon_tool.finish_retiming()
}

// A tap sparks a microbe within reach. With a broad tool, there's also a use for a single dab.
pub fn tap(point: Point, reach: F64) {
  if tools.brush == :beacon {
    finish_gesture()
    beacon_tool.tap(tools.copies_of(point), reach)
  } else if tools.brush != :eraser and show.spark_near(point, reach) {
    narrator.say(remarks.tapped)
  } else if tools.brush is :eraser | :patch {
    strokes.draw(point, point)
    strokes.finish()
  } else {
    narrator.say(remarks.missed)
  }
}

pub fn set_rest(rest: Rest) {
  finish_gesture()
  show.set_rest(rest)
  narrator.say(remarks.on_rest(show.tank.recovery()))
  keepsake.save()
}

// Rests belong to places, so they outlast Clear. The hush evens them out, or the old show's wake
// could stop or tear a wave in whatever is drawn next. A scene or an earlier drawing needs no hush,
// since it starts from the top.
pub fn clear() {
  finish_gesture()
  changes.replace_at_same_rest(Drawing { microbes: List.filled(show.tank.cells.size, none) })
  show.hush()
  narrator.say(remarks.empty_tank)
}

pub fn open_scene(scene: Scene) {
  finish_gesture()
  changes.replace_at_same_rest(scene.drawing(show.tank.mesh.value))
  show.start_from_top()
  narrator.say(scene.remark)
}

pub fn open_earlier(chosen: Snapshot) {
  finish_gesture()
  changes.replace_with_earlier(chosen)
  show.start_from_top()
  narrator.say(remarks.earlier)
}

pub fn open_link(linked: Snapshot) {
  finish_gesture()
  versions.show_link(linked)
  show.start_from_top()
  narrator.say(remarks.linked)
}

// Brings back the visitor's own drawing, unless the gesture that's ended here has replaced it.
pub fn close_link() {
  if versions.is_showing_link { finish_gesture() }
  if versions.close_link() { narrator.say(remarks.welcome) }
}

// From a link's drawing, Undo changes the address, and arrival.stet then closes the link.
pub fn undo_change() {
  finish_gesture()
  if versions.is_showing_link { return address.leave_link() }
  if versions.step_back() { save_restored() }
}

pub fn redo_change() {
  finish_gesture()
  if versions.step_forward() { save_restored() }
}

fn save_restored() {
  narrator.say(remarks.welcome)
  keepsake.save()
}
