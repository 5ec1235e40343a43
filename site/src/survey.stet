// Finds the places in a drawing where a pulse could circle: its loops, and its broad patches.
import ./gate { Gate }
import ./opening
import ./outlets { Outlets }
import ./patches
import ./point { Point }
import ./ring
import ./seed { Seed }
import ./sides
import ./tank { Tank }

// A hole of no more cells than this is only a speck that the brush missed.
const largest_speck = 3

// A lone loop shares no side with another, and its pulse comes before any other site's.
pub type Kind = lone_loop | shared_loop | patch

// A loop or a patch, with a pulse that's ready to be planted in it. The pulse goes round the
// `hole`, which is a loop's pool or a spiral's eye.
pub data Site { kind: Kind, center: Point, hole: List<Int>, seed: Seed }

// A loop that's long enough, before it's known whether it shares a side.
pub data Loop { center: Point, hole: List<Int>, seed: Seed }

// A loop that light would get round before the first cell had recovered.
pub data ShortLoop { center: Point, steps: Int }

// Each list goes from the top of the tank down, and leaves out the colonies that have a beacon.
pub data Survey {
  loops: List<Site> = [],
  short_loops: List<ShortLoop> = [],
  patches: List<Site> = [],
  // Seeds to plant first and together, in the colonies where the sites' own don't fit.
  opening: List<Seed> = [],
}

// Each pool of unpainted water is either enclosed by a loop, or reaches a side of the tank. They're
// taken from the top down, because a pool's gate ends in one that's higher up.
pub fn Survey.of(tank: Tank) -> Survey {
  var survey = Survey {}, loops = List<Loop>(), is_outlet = List.filled(tank.cells.size, false)
  var is_solid = tank.cells.map(cell => cell.species is not none)
  led = tank.led_cells()
  for pool in tank.mesh.groups(is_solid.map(it => not it)) {
    if pool.size <= largest_speck {
      for cell in pool { is_solid[cell] = true }
      continue
    }

    gate = gate_above(tank, pool, Outlets { is_outlet })
    way_round = gate.shortest_ring(tank)
    is_short = way_round is some(cells) and cells.size <= tank.recovery()
    for cell in pool { is_outlet[cell] = not is_short }
    cells = way_round else continue
    if led.has(cells[0]) { continue }
    center = tank.mesh.point(tank.mesh.middle_of(pool))
    if is_short {
      survey.short_loops.push(ShortLoop { center, steps: cells.size })
    } else {
      loops.push(Loop { center, hole: pool, seed: gate.seed(tank, cells) })
    }
  }

  outlets = Outlets { is_outlet }
  survey.loops = loop_sites(tank, loops, outlets)
  for patch in patches.find(tank.mesh.value, is_solid) {
    (hole, seed) = patches.spiral_seed(tank, patch, outlets) else continue
    if led.has(seed.ring[0]) { continue }
    survey.patches.push(Site { kind: :patch, center: tank.mesh.point(patch.heart), hole, seed })
  }

  survey.opening = opening.plan(tank, survey, outlets)
  survey
}

fn gate_above(tank: Tank, pool: [Int], outlets: Outlets) -> Gate {
  top = pool.min_by(cell => tank.mesh.point(cell).y) else panic("a pool has cells")
  Gate(tank, tank.mesh.point(top), outlets)
}

fn loop_sites(tank: Tank, take loops: List<Loop>, outlets: Outlets) -> List<Site> {
  are_lone = sides.which_are_lone(tank, loops, outlets)
  var sites = List<Site>()
  for i, found in take loops {
    Loop { center, hole, seed } = take found
    sites.push(Site {
      kind: if are_lone[i] { :lone_loop } else { :shared_loop },
      center,
      hole,
      seed,
    })
  }

  sites
}

// The keeper sows the sites in this order, and an opening is planned by what that would do. A gate
// between two loops gives a pulse to both, so the lower one, whose gate it is, goes first.
pub fn Survey.in_sowing_order(self, visit: fn(Site)) {
  for site in reverse @patches { visit(site) }
  for site in reverse @loops { visit(site) }
}

pub fn Survey.rings_with_pulses(self, tank: Tank) -> List<List<Int>> {
  rings = @patches.map(site => site.seed.ring) + @loops.map(site => site.seed.ring)
  rings.filter(cells => ring.has_pulse_either_way(tank, cells))
}

// Every cell that a seed is laid on, or has to go round.
pub fn Survey.seed_cells(self) -> List<Int> {
  seeds = (@patches + @loops).map(site => site.seed) + @opening
  seeds.flat_map(seed => seed.ring + seed.cells())
}

// How many steps a pulse takes to go round.
pub fn Site.steps(self) -> Int { @seed.ring.size }

// Whether a pulse is circling here, in either direction.
pub fn Site.has_pulse(self, tank: Tank) -> Bool { ring.has_pulse_either_way(tank, @seed.ring) }
