// Finds the places in a drawing where a pulse could circle: its loops, and its broad patches.
import ./gate { Gate }
import ./opening
import ./patches
import ./point { Point }
import ./ring
import ./sides
import ./tank { Seed, Tank }

// A hole of no more cells than this is only a speck that the brush missed.
const largest_speck = 3

// A lone loop shares no side with another, and its pulse comes before any other site's.
pub type Kind = lone_loop | shared_loop | patch

// A loop or a patch, with a pulse that's ready to be planted in it. The pulse goes round the
// `hole`, which is a loop's pool or a spiral's eye.
pub data Site { kind: Kind, center: Point, hole: List<Int>, seed: Seed }

// A loop that light would get round before the first cell had recovered.
pub data ShortLoop { center: Point, steps: Int }

// Each list goes from the top of the tank down, and leaves out the colonies that have a beacon.
pub data Survey {
  loops: List<Site> = [],
  short_loops: List<ShortLoop> = [],
  patches: List<Site> = [],
  // Seeds to plant first and together, in the colonies where the sites' own don't fit.
  opening: List<Seed> = [],
}

// Each pool of unpainted water is either enclosed by a loop, or reaches a side of the tank. They're
// taken from the top down, because a pool's gate ends in one that's higher up.
pub fn Survey.of(tank: Tank) -> Survey {
  var survey = Survey {}, is_open_water = List.filled(tank.cells.size, false)
  var is_solid = tank.cells.map(cell => cell.species is not none)
  led = tank.led_cells()
  for pool in tank.mesh.groups(is_solid.map(it => not it)) {
    if pool.size <= largest_speck {
      for cell in pool { is_solid[cell] = true }
    } else if survey.add_pool(tank, pool, is_open_water, led) {
      for cell in pool { is_open_water[cell] = true }
    }
  }

  for patch in patches.find(tank.mesh.value, is_solid) {
    (hole, seed) = patches.spiral_seed(tank, patch, is_open_water) else continue
    if led.has(seed.ring[0]) { continue }
    survey.patches.push(Site { kind: :patch, center: tank.mesh.point(patch.heart), hole, seed })
  }

  for i, is_lone in sides.which_are_lone(tank, survey.loops, is_open_water) {
    if is_lone { survey.loops[i].kind = :lone_loop }
  }

  survey.opening = opening.plan(tank, survey, is_open_water)
  survey
}

// Returns whether a gate may end in this pool. It may not end in a short loop, since the pulse
// would get round that and into its own wake.
fn Survey.add_pool(
  edit self,
  tank: Tank,
  pool: [Int],
  is_open_water: [Bool],
  led: Set<Int>,
) -> Bool {
  top = pool.min_by(cell => tank.mesh.point(cell).y) else panic("a pool has cells")
  gate = Gate(tank, tank.mesh.point(top), is_open_water)
  cells = gate.shortest_ring(tank) else return true
  if led.has(cells[0]) { return cells.size > tank.recovery() }
  center = tank.mesh.point(tank.mesh.middle_of(pool))
  if cells.size <= tank.recovery() {
    @short_loops.push(ShortLoop { center, steps: cells.size })
    return false
  }

  // Which loops are lone is settled once they've all been found.
  @loops.push(Site { kind: :shared_loop, center, hole: pool, seed: gate.seed(tank, cells) })
  true
}

pub fn Survey.rings_with_pulses(self, tank: Tank) -> List<List<Int>> {
  rings = @patches.map(site => site.seed.ring) + @loops.map(site => site.seed.ring)
  rings.filter(cells => ring.has_pulse_either_way(tank, cells))
}

// Every cell that a seed is laid on, or has to go round.
pub fn Survey.seed_cells(self) -> List<Int> {
  seeds = (@patches + @loops).map(site => site.seed) + @opening
  seeds.flat_map(seed => seed.ring + seed.cells())
}

// How many steps a pulse takes to go round.
pub fn Site.steps(self) -> Int { @seed.ring.size }

// Whether a pulse is circling here, in either direction.
pub fn Site.has_pulse(self, tank: Tank) -> Bool { ring.has_pulse_either_way(tank, @seed.ring) }
