// Paints and erases with the chosen brush. A whole stroke is one change.
import ./changes
import ./colony
import ./narrator
import ./point { Point }
import ./remarks
import ./show
import ./tools
import ./versions

// Adds a piece to the stroke that's being drawn, or begins one.
pub fn draw(from: Point, to: Point) {
  for (start, end) in copies_of(from, to) { draw_one(start, end) }
}

// Joins a stroke's end to its start, in each copy where they don't already meet within `radius`.
pub fn close_gap(end: Point, start: Point, radius: F64) {
  if tools.brush == :eraser { return }
  for (from, to) in copies_of(end, start) {
    if not colony.meet_within(show.tank, from, to, radius) { draw_one(from, to) }
  }
}

// Ends the stroke that's being drawn, if there is one.
pub fn finish() {
  before = versions.end_gesture(:stroke) else return
  old_survey = copy show.keeper.survey
  show.survey()
  is_erasing = tools.brush == :eraser
  narrator.say(remarks.on_stroke(old_survey, show.keeper.survey, show.tank.recovery(), is_erasing))
  changes.finish_edit(before)
}

fn copies_of(from: Point, to: Point) -> List<(Point, Point)> {
  (starts, ends) = (tools.copies_of(from), tools.copies_of(to))
  List.filled_by(starts.size, i => (starts[i], ends[i]))
}

fn draw_one(from: Point, to: Point) {
  if tools.brush == :beacon { return }
  versions.begin_gesture(:stroke)
  paint = if tools.brush == :eraser { none } else { some(tools.species) }
  show.paint(tools.brush.cells_under(show.tank.mesh.value, from, to), paint)
}
