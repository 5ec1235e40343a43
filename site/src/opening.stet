// Where seeds lie close together, the first can leave no room for the next, however often the
// colony is hushed. If that would cost a lone loop its pulse, or a patch beside it its spiral, the
// colony gets an opening. That's a list of seeds that have been moved and trimmed to fit together.
import ./forecast { Forecast }
import ./gate { Gate }
import ./outlets { Outlets }
import ./seed { Seed }
import ./survey { Site, Survey }
import ./tank { Tank }

// The openings of all the colonies that need one, in the order for planting.
pub fn plan(tank: Tank, survey: Survey, outlets: Outlets) -> List<Seed> {
  var seeds = List<Seed>()
  for colony in tank.mesh.groups(tank.cells.map(cell => cell.species is not none)) {
    members = Set.of(colony)
    var sites = List<Site>()
    survey.in_sowing_order(site => if members.has(site.seed.ring[0]) { sites.push(site) })
    if sites.size > 1 and sites.any(site => site.kind == :lone_loop) {
      seeds.append(plan_colony(tank, colony, sites, outlets))
    }
  }

  seeds
}

// The sites are in their sowing order.
fn plan_colony(tank: Tank, colony: [Int], sites: [Site], outlets: Outlets) -> List<Seed> {
  loops = outward(sites.filter(site => site.kind == :lone_loop), colony)
  patches = sites.filter(site => site.kind == :patch)
  var usual = Forecast(tank, loops.map(site => site.seed.ring)), shared = List<Seed>()
  for site in sites {
    is_sown = site.seed.has_room_in(usual) and usual.plant(site.seed)
    if is_sown and site.kind == :shared_loop { shared.push(site.seed) }
  }

  rings = (loops + patches).map(site => site.seed.ring)
  if rings.all(ring => usual.has_pulse(ring)) { return [] }
  var opening = Opening { forecast: Forecast(tank, rings), plots: Plots(tank, sites) }

  // The lone loops come first, but they leave what room they can for the others.
  others = patches.map(site => site.seed) + shared
  needed_later = Set.of(others.flat_map(seed => opening.plots.trim(seed).cells()))
  for site in loops { opening.fit(tank, site, outlets, needed_later) }
  for site in patches { opening.fit(tank, site, outlets, Set()) }
  for seed in shared { _ = opening.add(opening.plots.trim(seed)) }
  opening.seeds
}

// A colony's cells are listed outward from the first. In that order, each of a row of loops that
// touch has only the one before it to fit in with.
fn outward(loops: [Site], colony: [Int]) -> List<Site> {
  var places = Map<Int, Int>()
  for place, cell in colony { places[cell] = place }
  loops.sorted_by(site => site.seed.ring.map(cell => places[cell]).min() else panic("it has cells"))
}

type Opening { forecast: Forecast, plots: Plots, seeds: List<Seed> = [] }

fn Opening.add(edit self, seed: Seed) -> Bool {
  if not @forecast.plant(seed) { return false }
  @seeds.push(seed)
  true
}

// A spiral whose front crosses a loop gives that a pulse too. So a seed that fits nowhere after the
// others may still take the place of one of them.
fn Opening.add_first(edit self, seed: Seed) -> Bool {
  var forecast = @forecast.emptied(), seeds = List<Seed>()
  for next in [seed] + @seeds {
    if forecast.has_pulse(next.ring) { continue }
    if not forecast.plant(next) { return false }
    seeds.push(next)
  }

  if not forecast.keeps_pulses_of(@forecast) { return false }
  (@forecast, @seeds) = (forecast, seeds)
  true
}

// A place where a site's seed might go. Its `overlap` is the number of its cells that an earlier
// seed has taken, or that a later one needs.
data Candidate { seed: Seed, is_front_cut: Bool, overlap: Int }

// Adds the seed for this site that's least in the way, if any will start a pulse. `needed_later`
// has the cells that the seeds of the sites still to come would lie on.
fn Opening.fit(edit self, tank: Tank, site: Site, outlets: Outlets, needed_later: Set<Int>) {
  beyond = outlets.beyond(site.hole)
  var awkward = List<Candidate>()
  for turn in 0..=2 * site.steps() {
    whole = turned_seed(tank, site, turn, beyond) else continue
    var seed = @plots.trim(whole)
    if site.kind == :patch { lead_through(edit seed, Set.of(site.hole), @seeds) }
    is_front_cut = seed.front != whole.front
    overlap = seed.cells().count(cell => needed_later.has(cell) or not @forecast.can_flash(cell))
    if is_front_cut or overlap > 0 {
      awkward.push(Candidate { seed, is_front_cut, overlap })
    } else if @add(seed) {
      return
    }
  }

  // A front that has been cut comes last, since its loose end would curl into a spiral.
  awkward.sort_by(candidate => (candidate.is_front_cut, candidate.overlap))
  for candidate in awkward {
    if @add(candidate.seed) { return }
  }

  for candidate in awkward {
    if @add_first(candidate.seed) { return }
  }
}

// Turn 0 is the site's own seed. The others start at each cell of its ring, going one way and then
// the other.
fn turned_seed(tank: Tank, site: Site, turn: Int, beyond: Outlets) -> Seed? {
  if turn == 0 { return site.seed }
  cells = if turn <= site.steps() { site.seed.ring } else { site.seed.ring.reversed() }
  start = turn % site.steps()
  ring = cells[start..] + cells[..start]
  gate = try Gate.before(tank, ring, site.hole, beyond)
  gate.seed(tank, ring)
}

// A wake's layers are numbered from 0, and its front is one step ahead of the first.
const front_depth = -1

// A loop may run through a spiral's eye, where the spiral's wake would be a wall across its way.
// So the wake is carried back into the eye, along the ring of each earlier seed. There each cell
// goes one layer deeper than the next one on that ring.
fn lead_through(edit seed: Seed, eye: Set<Int>, earlier: [Seed]) {
  past_the_wake = seed.wake.size
  var depths = Map.of(seed.front, cell => (cell, front_depth))
  for depth, layer in seed.wake {
    for cell in layer { depths[cell] = depth }
  }

  for other in earlier {
    var depth = past_the_wake

    // A ring's list may end inside the eye. The cells there take their depths from the list's
    // start, which a backward walk comes to last, so it goes round twice.
    for cell in reverse other.ring + other.ring {
      depth = if eye.has(cell) { depth + 1 } else { depths.get(cell) else past_the_wake }
      if eye.has(cell) and depth < past_the_wake { seed.wake[depth].push(cell) }
    }
  }
}

// Each lone loop has a plot, which is the microbes that are nearer to its ring than to any other
// loop's. The loops that share sides have one between them, and a cell where two plots' rings touch
// is in neither.
type Plots { plot_at: Map<Int, Int> }

const shared_plot = -1

fn Plots.new(tank: Tank, sites: [Site]) -> Plots {
  var plot_at = Map<Int, Int>(), touches = List<Int>()
  for number, site in sites {
    if site.kind == :patch { continue }
    plot = if site.kind == :lone_loop { number } else { shared_plot }
    for cell in site.seed.ring {
      if plot_at.get(cell) is some(other) and other != plot { touches.push(cell) }
      plot_at[cell] = plot
    }
  }

  var queue = plot_at.keys(), next = 0
  while next < queue.size {
    for other in tank.mesh.neighbors[queue[next]] {
      if not tank.is_painted(other) or plot_at.has(other) { continue }
      plot_at[other] = plot_at[queue[next]]
      queue.push(other)
    }

    next += 1
  }

  for cell in touches { _ = plot_at.swap_remove(cell) }
  Plots { plot_at }
}

// Keeps a seed to its own ring, and the plots that the ring runs through.
fn Plots.trim(self, seed: Seed) -> Seed {
  (ring, plots) = (Set.of(seed.ring), Set.of(seed.ring.filter_map(cell => @plot_at.get(cell))))
  kept = Set.of(
    seed.cells()
      .filter(cell => ring.has(cell) or (@plot_at.get(cell) is some(plot) and plots.has(plot)))
  )
  Seed {
    ring: seed.ring,
    front: seed.front.filter(cell => kept.has(cell)),
    wake: seed.wake.map(layer => layer.filter(cell => kept.has(cell))),
  }
}
