// The tools, and all that a person can do to the drawing.
import ./address
import ./beacon { Beacons, Timing }
import ./colony
import ./drawing { Drawing }
import ./symmetry { Symmetry }
import ./tank { Rest }
import ./brush { Brush }
import ./changes
import ./keepsake
import ./point { Point }
import ./remarks
import ./scenes { Scene }
import ./show
import ./snapshot { Snapshot }
import ./species { Species }
import ./versions

pub var brush = Brush.thread
pub var species = Species.lagoon
pub var symmetry = Symmetry.single

pub var remark: Text = remarks.welcome

// The cells of the beacons that were tapped last, with the one under the hand first.
var tapped_beacons: List<Int> = []

// Those that the panel sets. Undo or another tab may have taken some away.
pub live picked = @tapped_beacons.filter(cell => show.tank.beacons.has(cell))

// Shows a drawing from a link.
pub fn open_link(shared: Snapshot) {
  end_any_gesture()
  versions.show_link(shared)
  show.start_from_top()
  @remark = remarks.shared
}

// Brings back the visitor's own drawing, if it was set aside.
pub fn close_link() {
  if versions.is_showing_link { end_any_gesture() }
  if versions.close_link() { @remark = remarks.welcome }
}

pub fn choose_brush(brush: Brush) {
  if brush != :beacon { put_down_beacons() }
  @brush = brush
}

// Nobody picks a color in order to go on with a tool that doesn't paint.
pub fn choose_species(species: Species) {
  @species = species
  if @brush is :eraser | :beacon { choose_brush(:thread) }
}

pub fn choose_symmetry(symmetry: Symmetry) { @symmetry = symmetry }

pub fn set_rest(rest: Rest) {
  end_any_gesture()
  show.set_rest(rest)
  @remark = remarks.on_rest(show.tank.recovery())
  keepsake.save()
}

// Adds a piece to the stroke that's being drawn, or begins one.
pub fn draw(from: Point, to: Point) {
  for (start, end) in copies_of(from, to) { draw_one(start, end) }
}

// Joins a stroke's end to its start, in each copy where they don't already meet within `radius`.
pub fn close_gap(end: Point, start: Point, radius: F64) {
  if @brush == :eraser { return }
  for (from, to) in copies_of(end, start) {
    if not colony.meet_within(show.tank, from, to, radius) { draw_one(from, to) }
  }
}

fn copies_of(from: Point, to: Point) -> List<(Point, Point)> {
  center = show.tank.mesh.center()
  (starts, ends) = (@symmetry.copies(from, center), @symmetry.copies(to, center))
  List.filled_by(starts.size, i => (starts[i], ends[i]))
}

fn draw_one(from: Point, to: Point) {
  if @brush == :beacon { return }
  versions.begin_gesture(:stroke)
  paint = if @brush == :eraser { none } else { some(@species) }
  show.paint(@brush.cells_under(show.tank.mesh.value, from, to), paint)
}

pub fn end_stroke() {
  before = versions.end_gesture(:stroke) else return
  earlier_survey = copy show.keeper.survey
  show.survey()
  @remark =
    remarks.on_stroke(earlier_survey, show.keeper.survey, show.tank.recovery(), @brush == :eraser)
  changes.finish_edit(before)
}

// Ends whatever the hand is in the middle of.
fn end_any_gesture() {
  end_stroke()
  end_retiming()
}

// A tap sparks a microbe within reach. With a broad tool, there's also a use for a single dab.
pub fn tap(point: Point, reach: F64) {
  if @brush == :beacon {
    tap_beacons(point, reach)
  } else if @brush != :eraser and show.spark_near(point, reach) {
    @remark = remarks.tapped
  } else if @brush is :eraser | :patch {
    draw(point, point)
    end_stroke()
  } else {
    @remark = remarks.missed
  }
}

// Each copy of the tap goes by the beacons that were there before it, so a symmetry stays whole.
fn tap_beacons(point: Point, reach: F64) {
  end_any_gesture()
  copies = @symmetry.copies(point, show.tank.mesh.center())
  cells = copies.filter_map(place => show.beacon_place_near(place, reach))
  if beacon.placed(show.tank.beacons, cells) is some(beacons) {
    change_beacons(beacons)
    @remark = if cells.is_empty() { remarks.beacon_missed } else { remarks.beacon_tapped }
  } else {
    @remark = remarks.too_many_beacons
  }

  @tapped_beacons = Set.of(cells).into_list().filter(cell => show.tank.beacons.has(cell))
}

pub fn put_down_beacons() {
  end_retiming()
  @tapped_beacons = []
}

// Call `end_retiming` when the slider is let go.
pub fn retime_picked(timing: Timing) {
  versions.begin_gesture(:retiming)
  var beacons = copy show.tank.beacons
  for cell in @picked { beacons[cell] = timing }
  show.set_beacons(beacons)
}

pub fn end_retiming() {
  if versions.end_gesture(:retiming) is some(before) { changes.finish_edit(before) }
}

pub fn remove_picked() {
  var beacons = copy show.tank.beacons
  for cell in @picked { _ = beacons.swap_remove(cell) }
  put_down_beacons()
  change_beacons(beacons)
  @remark = remarks.beacon_removed
}

fn change_beacons(beacons: Beacons) {
  if beacons == show.tank.beacons { return }
  before = versions.in_tank()
  show.set_beacons(beacons)
  show.survey()
  changes.finish_edit(before)
}

// Rests belong to places, so they outlast Clear. The hush evens them out, or the old show's wake
// could stop or tear a wave in whatever is drawn next. A scene or an earlier drawing needs no hush,
// since it starts from the top.
pub fn clear() {
  end_any_gesture()
  changes.replace_at_same_rest(Drawing { microbes: List.filled(show.tank.cells.size, none) })
  show.hush()
  @remark = remarks.empty_tank
}

pub fn open_scene(scene: Scene) {
  end_any_gesture()
  changes.replace_at_same_rest(scene.drawing(show.tank.mesh.value))
  show.start_from_top()
  @remark = scene.remark
}

pub fn open_earlier(chosen: Snapshot) {
  end_any_gesture()
  changes.replace_with_earlier(chosen)
  show.start_from_top()
  @remark = remarks.earlier
}

pub fn undo_change() {
  end_any_gesture()
  if versions.is_showing_link { return address.leave_link() }
  if versions.step_back() { save_restored() }
}

pub fn redo_change() {
  end_any_gesture()
  if versions.step_forward() { save_restored() }
}

fn save_restored() {
  @remark = remarks.welcome
  keepsake.save()
}
