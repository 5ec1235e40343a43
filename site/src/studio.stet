// The tools, and all that a person can do to the drawing.
import extra/undo
import ./colony
import ./symmetry { Symmetry }
import ./tank { Rest }
import ./brush { Brush }
import ./keepsake
import ./point { Point }
import ./remarks
import ./scenes { Scene }
import ./show
import ./snapshot { Snapshot }
import ./species { Drawing, Species }

pub var brush = Brush.thread
pub var species = Species.lagoon
pub var symmetry = Symmetry.single

pub var remark: Text = remarks.welcome

// A drawing that Undo or Redo can bring back. It has a count of rest if a link's took its place.
data Version { drawing: Drawing, rest: Rest? = none }

var history = undo.History<Version>.new(max_steps: 100)

// The visitor's own drawing waits here while the tank shows a link's that they haven't changed.
// Until they do, nothing is saved, and the history is still that of their own.
var set_aside: Snapshot? = none

pub live is_showing_link = @set_aside is not none
pub live can_undo = @is_showing_link or @history.can_undo()
pub live can_redo = not @is_showing_link and @history.can_redo()

// While a stroke is being drawn, this is the drawing as it was before.
var before_stroke: Drawing? = none

pub fn snapshot() -> Snapshot {
  Snapshot { rest: show.tank.rest, drawing: show.tank.drawing() }
}

// Takes the saved drawing as the visitor's own. If it's a different one, there's nothing to undo,
// since that would erase another tab's work.
pub fn take_saved(saved: Snapshot) {
  own = @set_aside else snapshot()
  if saved.drawing != own.drawing { @history.clear() }
  if @is_showing_link {
    @set_aside = saved
  } else {
    @before_stroke = none
    put_in_tank(saved)
  }
}

fn put_in_tank(snapshot: Snapshot) {
  show.repaint(snapshot.drawing)
  if snapshot.rest != show.tank.rest { show.set_rest(snapshot.rest) }
}

// Shows a drawing from a link.
pub fn open_shared(shared: Snapshot) {
  end_stroke()
  if @set_aside is none { @set_aside = snapshot() }
  show.hush()
  put_in_tank(shared)
  @remark = remarks.shared
}

// Brings back the visitor's own drawing, if it was set aside.
pub fn close_shared() {
  if @is_showing_link { end_stroke() }
  own = @set_aside.take() else return
  put_in_tank(own)
  @remark = remarks.welcome
}

pub fn choose_brush(brush: Brush) { @brush = brush }

// Nobody picks a color in order to go on erasing.
pub fn choose_species(species: Species) {
  @species = species
  if @brush == :eraser { @brush = :thread }
}

pub fn choose_symmetry(symmetry: Symmetry) { @symmetry = symmetry }

pub fn set_rest(rest: Rest) {
  end_stroke()
  show.set_rest(rest)
  @remark = remarks.on_rest(show.tank.recovery())
  keepsake.save()
}

// Adds a piece to the stroke that's being drawn, or begins one.
pub fn draw(from: Point, to: Point) {
  for (start, end) in copies_of(from, to) { draw_one(start, end) }
}

// Joins a stroke's end to its start, in each copy where they don't already meet within `radius`.
pub fn close_gap(end: Point, start: Point, radius: F64) {
  if @brush == :eraser { return }
  for (from, to) in copies_of(end, start) {
    if not colony.meet_within(show.tank, from, to, radius) { draw_one(from, to) }
  }
}

fn copies_of(from: Point, to: Point) -> List<(Point, Point)> {
  center = show.tank.mesh.center()
  (starts, ends) = (@symmetry.copies(from, center), @symmetry.copies(to, center))
  List.filled_by(starts.size, i => (starts[i], ends[i]))
}

fn draw_one(from: Point, to: Point) {
  if @before_stroke is none { @before_stroke = show.tank.drawing() }
  paint = if @brush == :eraser { none } else { some(@species) }
  show.paint(@brush.cells_under(show.tank.mesh.value, from, to), paint)
}

pub fn end_stroke() {
  before = @before_stroke.take() else return
  earlier_survey = copy show.keeper.survey
  show.survey()
  @remark =
    remarks.on_stroke(earlier_survey, show.keeper.survey, show.tank.recovery(), @brush == :eraser)
  record_change(before)
}

// A tap sparks a microbe within reach. With a broad tool, there's also a use for a single dab.
pub fn tap(point: Point, reach: F64) {
  if @brush != :eraser and show.spark_near(point, reach) {
    @remark = remarks.tapped
  } else if @brush is :eraser | :patch {
    draw(point, point)
    end_stroke()
  } else {
    @remark = remarks.missed
  }
}

pub fn clear() {
  replace_drawing(List.filled(show.tank.cells.size, none))
  @remark = remarks.empty_tank
}

pub fn open_scene(scene: Scene) {
  replace_drawing(scene.drawing(show.tank.mesh.value))
  @remark = scene.remark
}

fn replace_drawing(drawing: Drawing) {
  end_stroke()
  before = show.tank.drawing()
  show.hush()
  show.repaint(drawing)
  record_change(before)
}

fn record_change(before: Drawing) {
  if before == show.tank.drawing() { return }
  if @set_aside.take() is some(own) {
    @history.record(Version { drawing: own.drawing, rest: own.rest })
  }

  @history.record(Version { drawing: before })
  keepsake.save()
}

pub fn undo_change() {
  end_stroke()
  if @is_showing_link { return keepsake.leave_link() }
  var version = Version { drawing: show.tank.drawing() }
  if @history.undo(edit version) { restore(version) }
}

pub fn redo_change() {
  end_stroke()
  var version = Version { drawing: show.tank.drawing() }
  if @can_redo and @history.redo(edit version) { restore(version) }
}

fn restore(version: Version) {
  put_in_tank(Snapshot { rest: version.rest else show.tank.rest, drawing: version.drawing })
  @remark = remarks.welcome
  keepsake.save()
}
