fn point_in(mesh: Mesh, place: (u8, u8)) -> Point {
  Point { x: F64(place.0) / 255.0 * mesh.width, y: F64(place.1) / 255.0 * mesh.height }
}

test "a thread joins its two ends, and keeps close to its line" (start: (u8, u8), end: (u8, u8)) {
  mesh = Mesh(20.0, 12.0)
  (from, to) = (point_in(mesh, start), point_in(mesh, end))
  cells = Brush.thread.cells_under(mesh, from, to)
  expect cells.has(mesh.cell_at(from) else -1) and cells.has(mesh.cell_at(to) else -1)
  expect mesh.groups(List.filled_by(mesh.size(), cell => cells.has(cell))).size == 1
  for cell in cells {
    expect from.distance(mesh.point(cell)) + to.distance(mesh.point(cell)) < from.distance(to) + 4.0
  }
}

test "the eraser cuts a full tank in two" (top: u8, bottom: u8) {
  mesh = Mesh(30.0, 12.0)
  from = Point { x: 8.0 + F64(top) / 20.0 }
  erased = Brush.eraser.cells_under(mesh, from, Point { x: 8.0 + F64(bottom) / 20.0, y: 12.0 })
  expect mesh.groups(List.filled_by(mesh.size(), cell => not erased.has(cell))).size == 2
}

test "a stroke outside the tank covers nothing" {
  (from, to) = (Point { x: -5.0, y: -5.0 }, Point { x: 30.0, y: -5.0 })
  expect Brush.ribbon.cells_under(Mesh(20.0, 12.0), from, to).size == 0
}
