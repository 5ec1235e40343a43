// The microbes, and the rules by which they flash. A cell can owe two kinds of rest:
//
// - A flash's rest follows the cell's own flash, and nothing ever shortens it.
// - An added rest comes from a hush, a seed's wake, or being painted beside resting microbes. Only
//   a start from the top drops one.
//
// The methods are in five parts: looking at the tank, light, the drawing, rests, and seeds. The
// spec functions that their claims use are in tank_spec.stet.
import ./beacon { Beacons, most_beacons }
import ./colony
import ./drawing { Drawing, Microbes }
import ./lead_in
import ./mesh { Mesh }
import ./ring
import ./seed { Seed, wake_steps }
import ./species { Species }
import ./tank_spec {
  catches_light, changed_only, falls_in_with_neighbors, flashed_due_beacons, flashed_only,
  holds_no_longer_than_a_flash, keeps_beat, keeps_drawing, serves_all_rests, serves_flash_rests,
  took_one_step,
}

pub const shortest_rest = 4
pub const longest_rest = 40

// How many steps a microbe rests for after the step in which it flashes.
pub type Rest = Int where shortest_rest <= it <= longest_rest

// The times are counted in steps. They belong to the place and outlast its microbe, so erasing one
// and painting it again doesn't cut its rest short.
pub data Cell {
  species: Species? = none,
  flashed_at: Int = -1000,
  // The first step at which that flash's rest is over.
  flash_rest_ends_at: Int = 0,
  // The first step at which any added rest is over as well, so that a microbe here can flash.
  all_rests_end_at: Int = 0,
  // The light belongs to the microbe, so a newcomer doesn't shine with an earlier one's flash.
  has_flashed: Bool = false,
}

pub type Tank {
  pub readonly mesh: Frozen<Mesh>,
  pub readonly cells: List<Cell>,
  pub readonly rest: Rest,
  pub readonly now: Int = 0,
  pub readonly beacons: Beacons = Map(),
  // The step at which the show's count is 0. The clock itself never goes back.
  pub readonly top: Int = 0,
}
  claim @cells.size == @mesh.neighbors.size
  // A beacon is always on a microbe.
  claim @beacons.size <= 64
    and every cell, _ in @beacons { 0 <= cell < @cells.size and @cells[cell].species is not none }
  // Every flash is followed by a whole count of resting steps.
  claim every cell in @cells {
    cell.flashed_at <= @now
      and cell.all_rests_end_at >= cell.flash_rest_ends_at > cell.flashed_at + @rest
  }
  claim every pub method { serves_flash_rests(old self, self) }
  // A new show drops the added rests, and nothing else shortens even those.
  claim every pub method except [start_from_top] { serves_all_rests(old self, self) }
  // Rests don't pile up. However a cell is hushed and painted, it never has longer to wait than if
  // it had just flashed at the longest count.
  claim every cell in @cells {
    0 <= cell.flash_rest_ends_at and cell.all_rests_end_at <= @now + longest_rest + 1
  }
  // Only a newcomer can be given more than the present count, by a neighbor that began its rest
  // before the count was lowered.
  claim every pub method except [paint] { holds_no_longer_than_a_flash(old self, self) }
  // Each kind of change belongs to the methods that are named here. So no other, even one that's
  // added later, can bridge a gap, skip the clock past a rest or start a flash.
  claim every pub method { identical(@mesh, old @mesh) }
  claim every pub method except [paint] { keeps_drawing(old self, self) }
  claim every pub method except [paint, set_beacons] { identical(@beacons, old @beacons) }
  claim every pub method except [step] { @now == old @now }
  claim every pub method except [start_from_top] { @top == old @top }
  claim every pub method except [set_rest] { @rest == old @rest }
  claim every pub method except [step, spark, plant, flash_beacons] {
    flashed_only(old self, self, [])
  }

pub fn Tank.new(mesh: Frozen<Mesh>, rest: Rest) -> Tank {
  claim result.rest == rest
  claim every cell in result.cells { cell.species is none and cell.all_rests_end_at <= result.now }

  Tank { mesh, cells: List.filled(mesh.size(), Cell {}), rest }
}

// ---- Looking at the tank ----

pub fn Tank.is_painted(self, cell: Int) -> Bool { @cells[cell].species is not none }

pub fn Tank.is_lit(self, cell: Int) -> Bool {
  @is_painted(cell) and @cells[cell].has_flashed and @cells[cell].flashed_at == @now
}

// Whether there's a microbe here with no rest of either kind left.
pub fn Tank.can_flash(self, cell: Int) -> Bool {
  @is_painted(cell) and @cells[cell].all_rests_end_at <= @now
}

// Whether a microbe can flash, and so can every one that it touches.
pub fn Tank.is_calm(self, cell: Int) -> Bool {
  @can_flash(cell)
    and @mesh.neighbors[cell].all(other => @can_flash(other) or not @is_painted(other))
}

// How many steps are left until all of a cell's rests are over.
pub fn Tank.steps_left(self, cell: Int) -> Int { max(@cells[cell].all_rests_end_at - @now, 0) }

// How many steps ago a microbe flashed, if it ever has.
pub fn Tank.steps_since_flash(self, cell: Int) -> Int? {
  if @cells[cell].has_flashed { @now - @cells[cell].flashed_at } else { none }
}

// A microbe takes its flash and then its rest to recover.
pub fn Tank.recovery(self) -> Int { @rest + 1 }

// How many steps the show is from its top. It's below 0 while the show waits to start.
pub fn Tank.count(self) -> Int { @now - @top }

pub fn Tank.microbes(self) -> Microbes { @cells.map(cell => cell.species) }

pub fn Tank.drawing(self) -> Drawing { Drawing { microbes: @microbes(), beacons: @beacons } }

// The microbes that are in a colony with a beacon.
pub fn Tank.led_cells(self) -> Set<Int> { colony.around(self, @beacons.keys()) }

// ---- Light ----

pub fn Tank.step(edit self) {
  claim every cell in 0..@cells.size { @is_lit(cell) == catches_light(old self, cell) }
  claim took_one_step(old self, self)

  will_flash = List.filled_by(@cells.size, cell => @can_flash(cell) and @touches_light(cell))
  @now += 1
  for number, edit cell in @cells {
    if will_flash[number] { cell.flash(@now, @rest) }
  }
}

fn Tank.touches_light(self, cell: Int) -> Bool {
  @mesh.neighbors[cell].any(other => @is_lit(other))
}

// Makes a microbe flash, unless it's resting.
pub fn Tank.spark(edit self, cell: Int) {
  claim flashed_only(old self, self, [cell]) and changed_only(old self, self, [cell])
  claim if (old self).can_flash(cell) { @is_lit(cell) } else { identical(self, old self) }

  if @can_flash(cell) { @cells[cell].flash(@now, @rest) }
}

// Call this after each step. It returns the beacons that flashed, which are all judged beforehand.
pub fn Tank.flash_beacons(edit self) -> List<Int> {
  claim every cell in 0..@cells.size { result.has(cell) == keeps_beat(old self, cell) }
  claim every cell in result { @is_lit(cell) }
  claim changed_only(old self, self, result) and flashed_due_beacons(old self, self)

  cells = @beacons.keys().filter(cell => @beacons[cell].is_due(@count()) and @is_calm(cell))
  for cell in cells { @cells[cell].flash(@now, @rest) }
  cells
}

fn Cell.flash(edit self, now: Int, rest: Rest) {
  @flashed_at = now
  @flash_rest_ends_at = now + rest + 1
  @all_rests_end_at = @flash_rest_ends_at
  @has_flashed = true
}

// ---- The drawing ----

// Puts a microbe in a cell, or with none takes it out.
pub fn Tank.paint(edit self, cell: Int, species: Species?) {
  claim @cells[cell].species == species and changed_only(old self, self, [cell])

  // Erasing a microbe removes its beacon, and recoloring keeps it.
  claim every other: Int {
    @beacons.get(other)
      == if other == cell and species is none { none } else { (old @beacons).get(other) }
  }

  claim if species is not none and not (old self).is_painted(cell) {
    falls_in_with_neighbors(old self, cell, @cells[cell].all_rests_end_at)
      and @steps_since_flash(cell) is none
  } else {
    @cells[cell].all_rests_end_at == (old self).cells[cell].all_rests_end_at
  }

  // A newcomer falls in with the rest of those round it. Otherwise, painting over the wake of a
  // wave would open a lane for the wave to turn back through. It's rested two steps sooner than
  // they are, since with less than that its rest spreads ahead of the wave and tears it.
  if species is not none and not @is_painted(cell) {
    @cells[cell].hold_until(@latest_rest_end_beside(cell) - 2)
    @cells[cell].has_flashed = false
  }

  if species is none { _ = @beacons.swap_remove(cell) }
  @cells[cell].species = species
}

fn Tank.latest_rest_end_beside(self, cell: Int) -> Int {
  var latest = 0
  for other in @mesh.neighbors[cell] {
    if @is_painted(other) and not @is_lit(other) {
      latest = max(latest, @cells[other].all_rests_end_at)
    }
  }

  latest
}

pub fn Tank.set_beacons(edit self, take beacons: Beacons) {
  require beacons.size <= most_beacons
  require beacons.all((cell, _) => 0 <= cell < @cells.size and @is_painted(cell))
  claim @beacons == beacons and @cells == old @cells

  @beacons = beacons
}

// ---- Rests ----

// A microbe that's resting goes on for the old count or the new one, whichever is longer.
pub fn Tank.set_rest(edit self, rest: Rest) {
  claim @rest == rest
  claim every i, was in old @cells {
    @cells[i].all_rests_end_at == max(was.all_rests_end_at, was.flashed_at + rest + 1)
      and @cells[i].flash_rest_ends_at == max(was.flash_rest_ends_at, was.flashed_at + rest + 1)
  }

  for edit cell in @cells {
    cell.flash_rest_ends_at = max(cell.flash_rest_ends_at, cell.flashed_at + rest + 1)
    cell.hold_until(cell.flash_rest_ends_at)
  }

  @rest = rest
}

// Puts out the light among these cells, by having them all rest at once.
pub fn Tank.hush(edit self, cells: [Int]) {
  claim changed_only(old self, self, cells)

  // They rest as if they had just flashed, unless they already had longer to go.
  claim every i in 0..@cells.size {
    if cells.has(i) {
      @cells[i].all_rests_end_at == max((old self).cells[i].all_rests_end_at, @now + @rest + 1)
    }
  }

  claim every i in 0..@cells.size {
    if cells.has(i) { not catches_light(self, i) }
  }

  for cell in cells { @cells[cell].hold_until(@now + @rest + 1) }
}

// Hushes the whole of each colony that has one of these microbes, and nothing else.
pub fn Tank.hush_colonies(edit self, cells: [Int]) {
  require cells.all(cell => 0 <= cell < @cells.size and @is_painted(cell))
  claim every i in 0..@cells.size {
    if any cell in cells { colony.are_joined(old self, cell, i) } {
      @cells[i].all_rests_end_at == max((old self).cells[i].all_rests_end_at, @now + @rest + 1)
    } else {
      @cells[i] == (old self).cells[i]
    }
  }

  @hush(colony.around(self, cells).into_list())
}

// Puts out the light, and starts the count again. `needs` has the count by which each microbe must
// be rested, and the top is put off for as few steps as that allows. Call `flash_beacons` next.
pub fn Tank.start_from_top(edit self, needs: [Size]) {
  require needs.size == @cells.size
  claim every i, was in old @cells {
    @cells[i] == Cell { ..was, all_rests_end_at: was.flash_rest_ends_at, has_flashed: false }
  }

  claim if lead_in.are_early_enough(old self, needs) { lead_in.is_poised(self, needs) }
  claim @now <= @top <= @now + 41
  claim every i in 0..@cells.size {
    if @is_painted(i) { @cells[i].all_rests_end_at <= @top + needs[i] }
  }

  claim @top == @now or any i in 0..@cells.size {
    @is_painted(i) and @cells[i].flash_rest_ends_at == @top + needs[i]
  }

  @top = @now
  for i, cell in @cells {
    if cell.species is not none { @top = max(@top, cell.flash_rest_ends_at - needs[i]) }
  }

  for edit cell in @cells {
    cell.all_rests_end_at = cell.flash_rest_ends_at
    cell.has_flashed = false
  }
}

fn Cell.hold_until(edit self, step: Int) { @all_rests_end_at = max(@all_rests_end_at, step) }

// ---- Seeds ----

// Returns false, and does nothing, unless the ring is long enough, the seed belongs to it, its
// colony has no beacon, and its pulse would be trapped.
pub fn Tank.plant(edit self, seed: Seed) -> Bool {
  claim if result {
    seed.ring.size > @rest + 1 and ring.traps_a_pulse(self, seed.ring)
  }

  // The ring's size is its real length, since no cell is counted twice.
  claim if result { ring.has_no_repeats(seed.ring) }

  // The pulse is the seed's own doing, and starts on the ring.
  claim if result {
    not ring.traps_a_pulse(old self, seed.ring)
      and (old self).can_flash(seed.ring[0])
      and @is_lit(seed.ring[0])
  }

  // It neither lights nor holds back anything that's across a gap from the ring.
  claim if result {
    every i in 0..@cells.size {
      @cells[i] == (old self).cells[i] or colony.are_joined(old self, seed.ring[0], i)
    }
  }

  // So a colony that has a beacon is left just as it was.
  claim every beacon, _ in old @beacons {
    every i in 0..@cells.size {
      if colony.are_joined(old self, beacon, i) { @cells[i] == (old self).cells[i] }
    }
  }

  claim if not result { identical(self, old self) }
  claim flashed_only(old self, self, seed.front)

  if seed.ring.size <= @recovery() or not ring.is_simple(seed.ring) { return false }
  if ring.has_trapped_pulse(self, seed.ring) { return false }
  start = seed.ring[0]
  if not @can_flash(start) or @led_cells().has(start) { return false }
  if not colony.joins_all(self, start, seed.front) { return false }
  if not colony.joins_all(self, start, seed.wake.flat_map(layer => layer)) { return false }
  var trial = copy self
  trial.lay_wake(seed.wake)
  for cell in seed.front {
    invariant every i in 0..@cells.size {
      trial.cells[i] == @cells[i] or colony.are_joined(self, start, i)
    }

    trial.spark(cell)
  }

  if not trial.is_lit(start) or not ring.has_trapped_pulse(trial, seed.ring) { return false }
  self = trial
  true
}

fn Tank.lay_wake(edit self, wake: [List<Int>]) {
  claim serves_all_rests(old self, self) and holds_no_longer_than_a_flash(old self, self)
  claim every i in 0..@cells.size {
    @cells[i] == (old self).cells[i] or any layer in wake { layer.has(i) }
  }

  for depth, layer in wake {
    for cell in layer { @cells[cell].hold_until(@now + wake_steps(@rest, depth)) }
  }
}
