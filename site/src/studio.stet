// The tools, and all that a person can do to the drawing.
import extra/undo
import ./survey { Survey }
import ./symmetry { Symmetry }
import ./tank { Rest }
import ./brush { Brush }
import ./keepsake
import ./point { Point }
import ./remarks
import ./scenes { Scene }
import ./show
import ./snapshot { Snapshot }
import ./species { Drawing, Species }

pub var brush = Brush.thread
pub var species = Species.lagoon
pub var symmetry = Symmetry.single

pub var remark: Text = remarks.welcome

pub var history = undo.History<Drawing>.new(max_steps: 100)

// While a stroke is being drawn, this is the drawing as it was before.
var before_stroke: Drawing? = none

// Begins again from a saved drawing, with nothing to undo.
pub fn start_from(snapshot: Snapshot) {
  @before_stroke = none
  @history.clear()
  show.repaint(snapshot.drawing)
  if snapshot.rest != show.tank.rest { show.set_rest(snapshot.rest) }
}

// Shows a drawing from a link. Undo brings back the visitor's own.
pub fn open_shared(snapshot: Snapshot) {
  end_stroke()
  @history.record(show.tank.drawing())
  show.hush()
  show.repaint(snapshot.drawing)
  show.set_rest(snapshot.rest)
  @remark = remarks.shared
}

pub fn choose_brush(brush: Brush) { @brush = brush }

// Nobody picks a color in order to go on erasing.
pub fn choose_species(species: Species) {
  @species = species
  if @brush == :eraser { @brush = :thread }
}

pub fn choose_symmetry(symmetry: Symmetry) { @symmetry = symmetry }

pub fn set_rest(rest: Rest) {
  end_stroke()
  show.set_rest(rest)
  @remark = remarks.on_rest(show.tank.recovery())
  keepsake.save()
}

// Adds a piece to the stroke that's being drawn, or begins one.
pub fn draw(from: Point, to: Point) {
  if @before_stroke is none { @before_stroke = show.tank.drawing() }
  paint = if @brush == :eraser { none } else { some(@species) }
  center = show.tank.mesh.center()
  ends = @symmetry.copies(to, center)
  for i, start in @symmetry.copies(from, center) {
    show.paint(@brush.cells_under(show.tank.mesh.value, start, ends[i]), paint)
  }
}

// Joins a stroke's end to its start, unless it has already made a loop.
pub fn close_gap(end: Point, start: Point) {
  if @brush == :eraser { return }
  if Survey.of(show.tank).loops.size <= show.keeper.survey.loops.size { draw(end, start) }
}

pub fn end_stroke() {
  before = @before_stroke.take() else return
  earlier_survey = copy show.keeper.survey
  show.survey()
  @remark =
    remarks.on_stroke(earlier_survey, show.keeper.survey, show.tank.recovery(), @brush == :eraser)
  record_change(before)
}

// A tap sparks a microbe within reach. With a broad tool, there's also a use for a single dab.
pub fn tap(point: Point, reach: F64) {
  if @brush != :eraser and show.spark_near(point, reach) {
    @remark = remarks.tapped
  } else if @brush is :eraser | :patch {
    draw(point, point)
    end_stroke()
  } else {
    @remark = remarks.missed
  }
}

pub fn clear() {
  replace_drawing(List.filled(show.tank.cells.size, none))
  @remark = remarks.empty_tank
}

pub fn open_scene(scene: Scene) {
  replace_drawing(scene.drawing(show.tank.mesh.value))
  @remark = scene.remark
}

fn replace_drawing(drawing: Drawing) {
  end_stroke()
  before = show.tank.drawing()
  show.hush()
  show.repaint(drawing)
  record_change(before)
}

fn record_change(before: Drawing) {
  if before == show.tank.drawing() { return }
  @history.record(before)
  keepsake.save()
}

pub fn undo_change() {
  end_stroke()
  var drawing = show.tank.drawing()
  if @history.undo(edit drawing) { restore(drawing) }
}

pub fn redo_change() {
  end_stroke()
  var drawing = show.tank.drawing()
  if @history.redo(edit drawing) { restore(drawing) }
}

fn restore(drawing: Drawing) {
  show.repaint(drawing)
  @remark = remarks.welcome
  keepsake.save()
}
