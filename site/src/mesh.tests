// The page has just one mesh, so these tests go through every cell of it.

test "neighbors are mutual, and near one another" {
  mesh = Mesh.full_size()
  for cell, neighbors in mesh.neighbors {
    expect neighbors.size >= 1  // A cell in a corner may have just one.
    for other in neighbors {
      expect mesh.neighbors[other].count(it => it == cell) == 1
      expect 1.0 <= mesh.point(cell).distance(mesh.point(other)) < longest_link
    }
  }
}

fn is_left_of(point: Point, from: Point, to: Point) -> Bool {
  (to.x - from.x) * (point.y - from.y) < (to.y - from.y) * (point.x - from.x)
}

fn are_crossed(a: Point, b: Point, c: Point, d: Point) -> Bool {
  is_left_of(a, c, d) != is_left_of(b, c, d) and is_left_of(c, a, b) != is_left_of(d, a, b)
}

// If two did, light could slip across a line of unpainted cells.
test "no two links between neighbors cross" {
  set_time_limit(2m)
  mesh = Mesh.full_size()
  for a, neighbors in mesh.neighbors {
    nearby = mesh.within(mesh.point(a), 2.0 * longest_link).filter(c => c > a)
    for b in neighbors.filter(b => b > a) {
      for c in nearby.filter(c => c != b) {
        for d in mesh.neighbors[c].filter(d => d > c and d != b) {
          expect not are_crossed(mesh.point(a), mesh.point(b), mesh.point(c), mesh.point(d))
        }
      }
    }
  }
}

// This is Euler's formula, which fails if a link is missing.
test "the links divide the tank into triangles, with no holes" {
  mesh = Mesh.full_size()
  var links = 0, triangles = 0
  for a, neighbors in mesh.neighbors {
    for b in neighbors.filter(b => b > a) {
      links += 1
      triangles += mesh.neighbors[b].count(c => c > b and neighbors.has(c))
    }
  }

  expect mesh.size() - links + triangles == 1
}

test "a point is in the cell that's nearest to it" (x: u8, y: u8) {
  mesh = Mesh(12.0, 8.0)
  point = Point { x: F64(x) * 12.0 / 255.0, y: F64(y) * 8.0 / 255.0 }
  cell = mesh.cell_at(point) else panic("the point is in the tank")
  for other in 0..mesh.size() {
    expect mesh.point(cell).distance(point) <= mesh.point(other).distance(point)
  }
}

expect Mesh(12.0, 8.0).cell_at(Point { x: 12.1, y: 4.0 }) is none

// Saved drawings and shared links name cells by number, so a change here would scramble them.
test "the cells never move" {
  mesh = Mesh.full_size()
  expect mesh.size() == 16_264
  expect mesh.cell_at(Point { x: 30.0, y: 100.0 }) == 14_366
}
