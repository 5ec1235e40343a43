// Divides the tank into cells, like a foam. Each cell is the water that's nearer to its own point
// than to any other, and two cells are neighbors if they share a wall. So the cells leave no room
// between them, and there's no way from one to another but through neighbors.
import ./point { Point }
import ./scatter { Scatter }

// The size of the page's tank, in its own units.
pub const full_width = 196.0
pub const full_height = 112.0

// The points of two neighbors are always nearer than this.
pub const longest_link = 2.8

// A cell is known by its number.
pub type Mesh {
  pub readonly width: F64,
  pub readonly height: F64,
  pub readonly neighbors: List<List<Int>>,
  scatter: Scatter,
}
  claim are_all_cells(@neighbors) and are_mutual(@neighbors)

spec fn are_all_cells(neighbors: [List<Int>]) -> Bool {
  every list in neighbors {
    every cell in list { 0 <= cell < neighbors.size }
  }
}

spec fn are_mutual(neighbors: [List<Int>]) -> Bool {
  require are_all_cells(neighbors)

  every cell in 0..neighbors.size {
    every other in neighbors[cell] { neighbors[other].has(cell) }
  }
}

pub fn Mesh.new(width: F64, height: F64) -> Mesh {
  scatter = Scatter(width, height)
  var neighbors = List.filled(scatter.points.size, List<Int>())
  for cell, point in scatter.points {
    invariant are_all_cells(neighbors) and are_mutual(neighbors)

    nearby = scatter.within(point, longest_link)
    rivals = nearby.map(other => scatter.points[other])
    for other in nearby {
      if other > cell and share_wall(point, scatter.points[other], rivals, width, height) {
        neighbors[cell].push(other)
        neighbors[other].push(cell)
      }
    }
  }

  Mesh { width, height, neighbors, scatter }
}

pub fn Mesh.size(self) -> Int { @neighbors.size }

pub fn Mesh.point(self, cell: Int) -> Point { @scatter.points[cell] }

pub fn Mesh.center(self) -> Point { Point { x: @width / 2.0, y: @height / 2.0 } }

pub fn Mesh.contains(self, point: Point) -> Bool {
  0.0 <= point.x <= @width and 0.0 <= point.y <= @height
}

// The cells whose points are nearer to `center` than `radius`.
pub fn Mesh.within(self, center: Point, radius: F64) -> List<Int> {
  @scatter.within(center, radius)
}

// The cell that a point is in, or none if the point is outside the tank.
pub fn Mesh.cell_at(self, point: Point) -> Int? {
  if not @contains(point) { return none }
  @nearest(@within(point, longest_link), point)
}

pub fn Mesh.nearest(self, cells: [Int], point: Point) -> Int? {
  var best: Int? = none
  for cell in cells {
    if best is some(rival) and not @is_nearer(cell, rival, point) { continue }
    best = cell
  }

  best
}

// The one of these cells that's nearest to their center of mass.
pub fn Mesh.middle_of(self, cells: [Int]) -> Int {
  var total = Point {}
  for cell in cells { total += @point(cell) }
  @nearest(cells, total / F64(cells.size)) else panic("there's at least one cell")
}

pub fn Mesh.is_by_side(self, cell: Int) -> Bool {
  point = @point(cell)
  not (1.5 < point.x < @width - 1.5 and 1.5 < point.y < @height - 1.5)
}

pub fn Mesh.is_nearer(self, cell: Int, rival: Int, point: Point) -> Bool {
  @point(cell).squared_distance(point) < @point(rival).squared_distance(point)
}

// A wall lies on the line that's halfway between two points. Each rival cuts off the end of that
// line that's nearer to itself, and so does each side of the tank. The wall is what's left.
fn share_wall(a: Point, b: Point, rivals: [Point], width: F64, height: F64) -> Bool {
  var wall = Wall { middle: a.toward(b, 0.5), along: Point { x: a.y - b.y, y: b.x - a.x } }
  for rival in rivals {
    if rival == a or rival == b { continue }
    wall.cut(through: a.toward(rival, 0.5), outward: rival - a)
    if wall.is_gone() { return false }
  }

  wall.cut(through: Point {}, outward: Point { x: -1.0 })
  wall.cut(through: Point {}, outward: Point { y: -1.0 })
  wall.cut(through: Point { x: width }, outward: Point { x: 1.0 })
  wall.cut(through: Point { y: height }, outward: Point { y: 1.0 })
  not wall.is_gone()
}

// The points `middle + along * t`, for each t between `from` and `to`.
type Wall { middle: Point, along: Point, from: F64 = -1000.0, to: F64 = 1000.0 }

fn Wall.is_gone(self) -> Bool { @from >= @to }

// Cuts off whatever is beyond the line that passes `through` a point and faces `outward`.
fn Wall.cut(edit self, through: Point, outward: Point) {
  limit = (through - @middle).dot(outward) / @along.dot(outward)
  if @along.dot(outward) > 0.0 { @to = min(@to, limit) } else { @from = max(@from, limit) }
}

// The page's own tank, which has room for about 16,000 microbes.
pub fn Mesh.full_size() -> Mesh { Mesh(full_width, full_height) }

// Sorts the cells that are `included` into groups that hang together, from the top of the tank
// down.
pub fn Mesh.groups(self, included: [Bool]) -> List<List<Int>> {
  var groups = List<List<Int>>(), is_waiting = included.map(it => it)
  for first in 0..@size() {
    if not is_waiting[first] { continue }
    is_waiting[first] = false
    var group: List<Int> = [first], next = 0
    while next < group.size {
      for other in @neighbors[group[next]] {
        if not is_waiting[other] { continue }
        is_waiting[other] = false
        group.push(other)
      }

      next += 1
    }

    groups.push(group)
  }

  groups
}
