// The tools, and all that a person can do to the drawing.
import extra/undo
import ./address
import ./beacon { Beacons, Timing }
import ./colony
import ./drawing { Drawing }
import ./symmetry { Symmetry }
import ./tank { Rest }
import ./brush { Brush }
import ./earlier
import ./keepsake
import ./point { Point }
import ./remarks
import ./scenes { Scene }
import ./show
import ./snapshot { Snapshot }
import ./species { Species }

pub var brush = Brush.thread
pub var species = Species.lagoon
pub var symmetry = Symmetry.single

pub var remark: Text = remarks.welcome

// A drawing that can be brought back to the tank.
data Version { snapshot: Snapshot, era: Int, is_borrowed: Bool = false }

// A new era begins when a link or an earlier drawing brings its own count of rest. Tuning isn't a
// change, so Undo and Redo set the count only when they pass from one era to another.
var era = 0

// Whether the tank has a link's drawing just as it came. Undo can bring one back after it has taken
// the place of the visitor's own.
pub var is_borrowed = false

var history = undo.History<Version>.new(max_steps: 100)

// The visitor's own drawing waits here while the tank shows a link's that they haven't changed.
// Until they do, nothing is saved, and the history is still that of their own.
var set_aside: Version? = none

pub live is_showing_link = @set_aside is not none
pub live can_undo = @is_showing_link or @history.can_undo()
pub live can_redo = not @is_showing_link and @history.can_redo()

// While a stroke is being drawn, this is the drawing as it was before.
var before_stroke: Version? = none

// And so is this, while one of a beacon's sliders is being dragged.
var before_retiming: Version? = none

// The cells of the beacons that were tapped last, with the one under the hand first.
var tapped_beacons: List<Int> = []

// Those that the panel sets. Undo or another tab may have taken some away.
pub live picked = @tapped_beacons.filter(cell => show.tank.beacons.has(cell))

live scene_drawings = Scene.all.map(scene => scene.drawing(show.tank.mesh.value))

fn version_in_tank() -> Version {
  Version { snapshot: show.snapshot(), era: @era, is_borrowed: @is_borrowed }
}

fn own_version() -> Version { @set_aside else version_in_tank() }

// Takes the saved drawing as the visitor's own. If it's a different one, there's nothing to undo,
// since that would erase another tab's work.
pub fn take_saved(saved: Snapshot, is_borrowed: Bool) {
  own = own_version()
  if saved.drawing != own.snapshot.drawing { @history.clear() }
  version = Version { snapshot: saved, era: own.era, is_borrowed }
  if @is_showing_link {
    @set_aside = version
  } else {
    @before_stroke = none
    @before_retiming = none
    put_in_tank(version)
  }
}

fn put_in_tank(version: Version) {
  show.repaint(version.snapshot.drawing)
  if version.snapshot.rest != show.tank.rest { show.set_rest(version.snapshot.rest) }
  @era = version.era
  @is_borrowed = version.is_borrowed
}

// Shows a drawing from a link.
pub fn open_link(shared: Snapshot) {
  end_change()
  @set_aside = own_version()
  put_in_tank(Version { snapshot: shared, era: @era + 1, is_borrowed: true })
  show.start_from_top()
  @remark = remarks.shared
}

// Brings back the visitor's own drawing, if it was set aside.
pub fn close_link() {
  if @is_showing_link { end_change() }
  own = @set_aside.take() else return
  put_in_tank(own)
  @remark = remarks.welcome
}

pub fn choose_brush(brush: Brush) {
  if brush != :beacon { put_down_beacons() }
  @brush = brush
}

// Nobody picks a color in order to go on with a tool that doesn't paint.
pub fn choose_species(species: Species) {
  @species = species
  if @brush is :eraser | :beacon { choose_brush(:thread) }
}

pub fn choose_symmetry(symmetry: Symmetry) { @symmetry = symmetry }

pub fn set_rest(rest: Rest) {
  end_change()
  show.set_rest(rest)
  @remark = remarks.on_rest(show.tank.recovery())
  keepsake.save()
}

// Adds a piece to the stroke that's being drawn, or begins one.
pub fn draw(from: Point, to: Point) {
  for (start, end) in copies_of(from, to) { draw_one(start, end) }
}

// Joins a stroke's end to its start, in each copy where they don't already meet within `radius`.
pub fn close_gap(end: Point, start: Point, radius: F64) {
  if @brush == :eraser { return }
  for (from, to) in copies_of(end, start) {
    if not colony.meet_within(show.tank, from, to, radius) { draw_one(from, to) }
  }
}

fn copies_of(from: Point, to: Point) -> List<(Point, Point)> {
  center = show.tank.mesh.center()
  (starts, ends) = (@symmetry.copies(from, center), @symmetry.copies(to, center))
  List.filled_by(starts.size, i => (starts[i], ends[i]))
}

fn draw_one(from: Point, to: Point) {
  if @brush == :beacon { return }
  if @before_stroke is none { @before_stroke = version_in_tank() }
  paint = if @brush == :eraser { none } else { some(@species) }
  show.paint(@brush.cells_under(show.tank.mesh.value, from, to), paint)
}

pub fn end_stroke() {
  before = @before_stroke.take() else return
  earlier_survey = copy show.keeper.survey
  show.survey()
  @remark =
    remarks.on_stroke(earlier_survey, show.keeper.survey, show.tank.recovery(), @brush == :eraser)
  record_edit(before)
}

// Ends whatever the hand is in the middle of.
fn end_change() {
  end_stroke()
  end_retiming()
}

// Records a change to part of the drawing, if there has been one.
fn record_edit(before: Version) {
  if before.snapshot.drawing == show.tank.drawing() { return }
  if @is_showing_link { keep_own_as_earlier() }
  @is_borrowed = false
  record_change(before)
}

// A tap sparks a microbe within reach. With a broad tool, there's also a use for a single dab.
pub fn tap(point: Point, reach: F64) {
  if @brush == :beacon {
    tap_beacons(point, reach)
  } else if @brush != :eraser and show.spark_near(point, reach) {
    @remark = remarks.tapped
  } else if @brush is :eraser | :patch {
    draw(point, point)
    end_stroke()
  } else {
    @remark = remarks.missed
  }
}

// Each copy of the tap goes by the beacons that were there before it, so a symmetry stays whole.
fn tap_beacons(point: Point, reach: F64) {
  end_change()
  copies = @symmetry.copies(point, show.tank.mesh.center())
  cells = copies.filter_map(place => show.beacon_place_near(place, reach))
  if beacon.placed(show.tank.beacons, cells) is some(beacons) {
    change_beacons(beacons)
    @remark = if cells.is_empty() { remarks.beacon_missed } else { remarks.beacon_tapped }
  } else {
    @remark = remarks.too_many_beacons
  }

  @tapped_beacons = Set.of(cells).into_list().filter(cell => show.tank.beacons.has(cell))
}

pub fn put_down_beacons() {
  end_retiming()
  @tapped_beacons = []
}

// Call `end_retiming` when the slider is let go.
pub fn retime_picked(timing: Timing) {
  if @before_retiming is none { @before_retiming = version_in_tank() }
  var beacons = copy show.tank.beacons
  for cell in @picked { beacons[cell] = timing }
  show.set_beacons(beacons)
}

pub fn end_retiming() {
  if @before_retiming.take() is some(before) { record_edit(before) }
}

pub fn remove_picked() {
  var beacons = copy show.tank.beacons
  for cell in @picked { _ = beacons.swap_remove(cell) }
  put_down_beacons()
  change_beacons(beacons)
  @remark = remarks.beacon_removed
}

fn change_beacons(beacons: Beacons) {
  if beacons == show.tank.beacons { return }
  before = version_in_tank()
  show.set_beacons(beacons)
  show.survey()
  record_edit(before)
}

pub fn clear() {
  replace_drawing(Drawing { microbes: List.filled(show.tank.cells.size, none) })
  @remark = remarks.empty_tank
}

pub fn open_scene(scene: Scene) {
  replace_drawing(scene.drawing(show.tank.mesh.value))
  show.start_from_top()
  @remark = scene.remark
}

pub fn open_earlier(chosen: Snapshot) {
  end_change()
  keep_own_as_earlier(chosen: copy chosen.drawing)
  replace_with(Version { snapshot: chosen, era: @era + 1 })
  show.start_from_top()
  @remark = remarks.earlier
}

fn replace_drawing(drawing: Drawing) {
  end_change()
  if drawing == show.tank.drawing() { return show.hush() }
  keep_own_as_earlier()
  replace_with(Version { snapshot: Snapshot { rest: show.tank.rest, drawing }, era: @era })
}

fn replace_with(version: Version) {
  before = version_in_tank()
  show.hush()
  put_in_tank(version)
  record_change(before)
}

// Call this before another drawing is saved over the visitor's own.
fn keep_own_as_earlier(chosen: Drawing? = none) {
  keepsake.catch_up()
  own = own_version()
  if is_worth_keeping(own) { earlier.keep(own.snapshot, chosen) }
}

fn is_worth_keeping(version: Version) -> Bool {
  drawing = version.snapshot.drawing
  not version.is_borrowed
    and drawing.microbes.any(cell => cell is not none)
    and not @scene_drawings.has(drawing)
}

fn record_change(before: Version) {
  if @set_aside.take() is some(own) { @history.record(own) }
  @history.record(before)
  keepsake.save()
}

pub fn undo_change() {
  end_change()
  if @is_showing_link { return address.leave_link() }
  var version = version_in_tank()
  if @history.undo(edit version) { restore(version) }
}

pub fn redo_change() {
  end_change()
  var version = version_in_tank()
  if @can_redo and @history.redo(edit version) { restore(version) }
}

fn restore(take version: Version) {
  if version.era == @era { version.snapshot.rest = show.tank.rest }
  put_in_tank(version)
  @remark = remarks.welcome
  keepsake.save()
}
