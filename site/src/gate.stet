// A pulse is started at a gate, which is a cut across a loop. The cut runs straight up from a point
// inside the loop, as far as an outlet beyond it. A pulse goes through it from left to right,
// and so circles clockwise. A gate can also be turned or mirrored, to start the pulse elsewhere.
import ./colony
import ./mesh { longest_link }
import ./outlets { Outlets }
import ./point { Point }
import ./seed { Seed }
import ./tank { Tank }

// A link between two cells that the cut passes through, at the height `y`.
data Crossing { left: Int, right: Int, y: F64 }

// The directions in the tank that a gate takes for right and for up.
pub data Bearing { right: Point = Point { x: 1.0 }, up: Point = Point { y: -1.0 } }

fn Bearing.view(self, point: Point) -> Point { Point { x: point.dot(@right), y: -point.dot(@up) } }

// The crossings are those between microbes, from the bottom up. A ring has to go round the cells of
// the `eye`, as if they were unpainted. The origin and the heights are as the bearing views them.
pub type Gate { bearing: Bearing, origin: Point, crossings: List<Crossing>, eye: Set<Int> }

pub fn Gate.new(
  tank: Tank,
  origin: Point,
  outlets: Outlets,
  eye: Set<Int> = Set(),
  bearing: Bearing = Bearing {},
) -> Gate {
  var gate = Gate { bearing, origin: bearing.view(origin), crossings: [], eye }
  for crossing in gate.links_above(tank) {
    if outlets.has(crossing.left) or outlets.has(crossing.right) { break }
    if gate.is_track(tank, crossing.left) and gate.is_track(tank, crossing.right) {
      gate.crossings.push(crossing)
    }
  }

  gate
}

// The gate from the nearest cell of a ring's hole, which passes between the ring's last cell and
// its first. It's none if the cut comes sooner to one of the outlets `beyond` the ring.
pub fn Gate.before(tank: Tank, ring: [Int], hole: [Int], beyond: Outlets) -> Gate? {
  (left, right) = (ring[ring.size - 1], ring[0])
  (from, to) = (tank.mesh.point(left), tank.mesh.point(right))
  middle = from.toward(to, 0.5)
  origin = tank.mesh.point(try tank.mesh.nearest(hole, middle))
  up = (middle - origin) / middle.distance(origin)
  across = Point { x: -up.y, y: up.x }
  bearing = Bearing { right: if across.dot(to - from) > 0.0 { across } else { across * -1.0 }, up }
  eye = Set.of(hole.filter(cell => tank.is_painted(cell)))
  gate = Gate(tank, origin, beyond, eye: eye, bearing: bearing)
  if gate.crossings.any(it => it.left == left and it.right == right) { gate } else { none }
}

fn Gate.place_of(self, tank: Tank, cell: Int) -> Point { @bearing.view(tank.mesh.point(cell)) }

fn Gate.is_track(self, tank: Tank, cell: Int) -> Bool {
  tank.is_painted(cell) and not @eye.has(cell)
}

fn Gate.links_above(self, tank: Tank) -> List<Crossing> {
  var crossings = List<Crossing>()
  for left, neighbors in tank.mesh.neighbors {
    from = @place_of(tank, left)
    if not @origin.x - longest_link < from.x < @origin.x { continue }
    for right in neighbors {
      y = crossing_height(@origin, from, @place_of(tank, right)) else continue
      crossings.push(Crossing { left, right, y })
    }
  }

  crossings.sorted_by(crossing => -crossing.y)
}

// Where the line from a to b passes over `origin`, if it does.
fn crossing_height(origin: Point, a: Point, b: Point) -> F64? {
  if (a.x < origin.x) == (b.x < origin.x) { return none }
  y = a.toward(b, (origin.x - a.x) / (b.x - a.x)).y
  if y < origin.y { y } else { none }
}

// The quickest way from the gate round to the gate again, which is the way that light will take.
// It's none if the microbes don't enclose the gate's origin.
pub fn Gate.shortest_ring(self, tank: Tank) -> List<Int>? {
  var best: List<Int>? = none
  for index, crossing in @crossings {
    // A ring has to get down past the origin and back, so it can't win from far up the gate. And if
    // there's a ring at all, there's one among the first few crossings.
    limit = best?.size else tank.cells.size
    if (@origin.y - crossing.y) * 2.0 > F64(limit) * longest_link { break }
    if best is none and index > 3 { break }
    if @ring_through(tank, crossing, shorter_than: limit) is some(ring) { best = ring }
  }

  best
}

// Searches outward from the right of a crossing for its left, without passing over the origin.
fn Gate.ring_through(self, tank: Tank, crossing: Crossing, shorter_than: Int) -> List<Int>? {
  var came_from = Map<Int, Int>(), layer: List<Int> = [crossing.right]
  came_from[crossing.right] = crossing.left
  for _ in 2..shorter_than {
    var next = List<Int>()
    for cell in layer {
      for other in tank.mesh.neighbors[cell] {
        if not @is_track(tank, other) or came_from.has(other) { continue }
        (from, to) = (@place_of(tank, cell), @place_of(tank, other))
        if crossing_height(@origin, from, to) is not none { continue }
        came_from[other] = cell
        next.push(other)
      }
    }

    if came_from.has(crossing.left) { return retrace(came_from, crossing.left) }
    if next.is_empty() { break }
    layer = next
  }

  none
}

fn retrace(came_from: Map<Int, Int>, last: Int) -> List<Int> {
  var ring: List<Int> = [last]
  loop {
    earlier = came_from.get(ring[ring.size - 1]) else panic("each cell was reached from another")
    if earlier == last { return ring.reversed() }
    ring.push(earlier)
  }
}

// A pulse that has just come through the gate. Its front and its wake span the whole width of the
// stroke, or else the light would slip back round them. The ring has to be longer than the rest.
pub fn Gate.seed(self, tank: Tank, ring: [Int]) -> Seed {
  require ring.size > tank.rest

  // On its way through a short loop, the cut may pass over an island, which has to be left dark.
  joined = colony.reach(tank, ring[0], @crossings.map(crossing => crossing.right))
  crossings = @crossings.filter(crossing => joined.has(crossing.right))
  var taken = Set.of(ring)
  front = [ring[0]] + @take_track(tank, crossings.map(crossing => crossing.right), edit taken)
  var wake = List<List<Int>>(), behind = crossings.map(crossing => crossing.left)
  for depth in 0..tank.rest {
    layer = [ring[ring.size - 1 - depth]] + @take_track(tank, behind, edit taken)
    behind = layer.flat_map(cell => tank.mesh.neighbors[cell])
    wake.push(layer)
  }

  Seed { ring, front, wake }
}

// Returns the microbes among `cells` that weren't taken, and takes them.
fn Gate.take_track(self, tank: Tank, cells: [Int], edit taken: Set<Int>) -> List<Int> {
  var found = List<Int>()
  for cell in cells {
    if taken.has(cell) or not @is_track(tank, cell) { continue }
    taken.add(cell)
    found.push(cell)
  }

  found
}
