// The brush, color and symmetry that are chosen.
import ./beacon_tool
import ./brush { Brush }
import ./point { Point }
import ./show
import ./species { Species }
import ./symmetry { Symmetry }

pub var brush = Brush.thread
pub var species = Species.lagoon
pub var symmetry = Symmetry.single

pub fn choose_brush(brush: Brush) {
  if brush != :beacon { beacon_tool.put_down() }
  @brush = brush
}

// Nobody picks a color in order to go on with a tool that doesn't paint.
pub fn choose_species(species: Species) {
  @species = species
  if @brush is :eraser | :beacon { choose_brush(:thread) }
}

pub fn choose_symmetry(symmetry: Symmetry) { @symmetry = symmetry }

// The places that the symmetry repeats a point at, beginning with its own.
pub fn copies_of(point: Point) -> List<Point> { @symmetry.copies(point, show.tank.mesh.center()) }
