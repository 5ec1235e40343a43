// Finds broad patches. A spiral is a pulse that circles a few cells at its heart, so it's planted
// as a loop's pulse is, on a ring round those.
import ./gate { Gate }
import ./mesh { Mesh }
import ./outlets { Outlets }
import ./seed { Seed }
import ./tank { Tank }

// A cell's depth is the number of steps from it to the nearest water, or side of the tank. A patch
// has to be `broad` somewhere, and it ends where it's `narrow`.
const broad = 7
const narrow = 3

pub data Patch { heart: Int, depth: Int }

pub fn find(mesh: Mesh, is_solid: [Bool]) -> List<Patch> {
  depths = depths_of(mesh, is_solid)
  var patches = List<Patch>()
  for cells in mesh.groups(depths.map(depth => depth > narrow)) {
    deepest = cells.map(cell => depths[cell]).max() else 0
    if deepest < broad { continue }
    heart = mesh.middle_of(cells.filter(cell => depths[cell] >= deepest - 1))
    patches.push(Patch { heart, depth: depths[heart] })
  }

  patches
}

fn depths_of(mesh: Mesh, is_solid: [Bool]) -> List<Int> {
  var depths = List.filled(mesh.size(), 0), queue = List<Int>(), next = 0
  for cell, neighbors in mesh.neighbors {
    if is_solid[cell] and (mesh.is_by_side(cell) or neighbors.any(other => not is_solid[other])) {
      depths[cell] = 1
      queue.push(cell)
    }
  }

  while next < queue.size {
    for other in mesh.neighbors[queue[next]] {
      if not is_solid[other] or depths[other] > 0 { continue }
      depths[other] = depths[queue[next]] + 1
      queue.push(other)
    }

    next += 1
  }

  depths
}

// Widens the eye until the way round it is long enough, and returns the eye with its seed. It's
// none if the patch is too small for that.
pub fn spiral_seed(tank: Tank, patch: Patch, outlets: Outlets) -> (List<Int>, Seed)? {
  center = tank.mesh.point(patch.heart)
  for width in 1..2 * patch.depth {
    eye = tank.mesh.within(center, F64(width) / 2.0)
    gate = Gate(tank, center, outlets, eye: Set.of(eye))
    ring = try gate.shortest_ring(tank)
    if ring.size > tank.recovery() { return (eye, gate.seed(tank, ring)) }
  }

  none
}
