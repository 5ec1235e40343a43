// Works out which cells a stroke of a brush covers.
import ./mesh { Mesh }
import ./point { Point }

// A brush covers the cells that it passes through, and all those within its radius. The Beacon
// tool is chosen as a brush is, but it only taps.
pub table Brush | label: Str | radius: F64 {
  thread        | "Thread"   | 0.0
  ribbon        | "Ribbon"   | 1.7
  patch         | "Patch"    | 11.0
  eraser        | "Eraser"   | 3.0
  beacon        | "Beacon"   | 0.0
}

// A stroke is followed in moves of about this length, which is less than a cell's width.
const move_length = 0.5

// The cells under a straight stroke. However fast the hand went, they have no gap between them,
// except where the stroke is outside the tank.
pub fn Brush.cells_under(self, mesh: Mesh, from: Point, to: Point) -> Set<Int> {
  var covered = Set<Int>(), last: Int? = none
  moves = (from.distance(to) / move_length).to_int_clamped(0, 10_000) + 1
  for move in 0..=moves {
    point = from.toward(to, F64(move) / F64(moves))
    for cell in mesh.within(point, @radius) { covered.add(cell) }
    start = if mesh.contains(point) { last else mesh.cell_at(point) } else { none }
    last = start.map(cell => walk(mesh, cell, point, edit covered))
  }

  covered
}

// Goes from neighbor to neighbor as far as the cell that holds `goal`, and returns that.
fn walk(mesh: Mesh, start: Int, goal: Point, edit visited: Set<Int>) -> Int {
  var cell = start
  loop {
    visited.add(cell)
    next = mesh.nearest(mesh.neighbors[cell], goal) else return cell
    if not mesh.is_nearer(next, cell, goal) { return cell }
    cell = next
  }
}
