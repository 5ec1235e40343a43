// The living tank, and the clock that drives it.
import ./keeper { Keeper }
import ./mesh { Mesh }
import ./point { Point }
import ./species { Drawing, Species }
import ./tank { Tank }

const steps_a_second = 24

pub var tank = Tank(Frozen.of(Mesh.full_size()), 8)
pub var keeper = Keeper()

// This goes up whenever a cell is painted or erased.
pub var edition = 0
var surveyed_edition = 0

// How far the clock has gone toward the next step, from 0 to 1.
pub var moment = 0.0

pub fn advance(seconds: F64) {
  @moment += seconds * F64(steps_a_second)
  while @moment >= 1.0 {
    @moment -= 1.0
    step()
  }
}

fn step() {
  @tank.step()

  // The keeper stands back while a stroke is being drawn.
  if @surveyed_edition == @edition { @keeper.tend(edit @tank) }
}

// Call `survey` when the whole stroke has been painted.
pub fn paint(cells: Set<Int>, species: Species?) {
  for cell in cells { @tank.paint(cell, species) }
  @edition += 1
}

pub fn survey() {
  @keeper.look_again(@tank)
  @surveyed_edition = @edition
}

// Changes the whole drawing. The light goes on wherever its microbes are still there.
pub fn repaint(drawing: Drawing) {
  for cell, species in drawing { @tank.paint(cell, species) }
  @edition += 1
  survey()
}

// Puts out all the light.
pub fn hush() { @tank.hush(List.filled_by(@tank.cells.size, cell => cell)) }

// Sparks the nearest microbe, and returns false if there's none within reach.
pub fn spark_near(point: Point, reach: F64) -> Bool {
  microbes = @tank.mesh.within(point, reach).filter(cell => @tank.is_painted(cell))
  cell = @tank.mesh.nearest(microbes, point) else return false
  @tank.spark(cell)
  true
}
