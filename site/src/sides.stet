// Tells the loops that share a side from those that at most touch, as a figure of eight's do.
import ./outlets { Outlets }
import ./survey { Loop }
import ./tank { Tank }

// Rings that are no more links apart than this, as in one ribbon, are in the same wall.
const thickest_wall = 3

// Where two loops only touch, they may still run together for some steps. That's allowed for up to
// two fifths of a ring, but always for the first number and never for more than the second.
const short_touch = 5
const long_touch = 10

// Says of each loop whether it's lone, which is to say that it shares no side with another.
pub fn which_are_lone(tank: Tank, loops: [Loop], outlets: Outlets) -> List<Bool> {
  var rings_at = List.filled(tank.cells.size, 0)
  for cell in loops.flat_map(found => found.seed.ring) { rings_at[cell] += 1 }
  loops.map(found => is_lone(tank, found, rings_at, outlets))
}

fn is_lone(tank: Tank, found: Loop, rings_at: [Int], outlets: Outlets) -> Bool {
  ring = found.seed.ring
  (own, beyond) = (Set.of(ring), outlets.beyond(found.hole))
  longest = (ring.size * 2 / 5).clamp(short_touch, long_touch)
  var stretch = 0

  // A side may run past the ring's end, and on from its start.
  for start in ring + ring[..longest] {
    is_shared = comes_first(
      tank,
      start,
      goal: cell => rings_at[cell] > (if own.has(cell) { 1 } else { 0 }),
      rival: cell => beyond.has(cell),
    )
    stretch = if is_shared { stretch + 1 } else { 0 }
    if stretch > longest { return false }
  }

  true
}

// Whether a search through the wall from `start` comes to a goal no later than to a rival.
fn comes_first(tank: Tank, start: Int, goal: fn(Int) -> Bool, rival: fn(Int) -> Bool) -> Bool {
  var reached: List<Int> = [start]
  for _ in 0..thickest_wall {
    if reached.any(cell => goal(cell) or rival(cell)) { break }
    microbes = reached.filter(cell => tank.is_painted(cell))
    reached = Set.of(microbes.flat_map(cell => tank.mesh.neighbors[cell])).into_list()
  }

  reached.any(cell => goal(cell))
}
