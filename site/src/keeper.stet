// The keeper tends the tank, by planting a pulse in each loop and patch that hasn't got one.
import ./ring
import ./seed { Seed }
import ./survey { Site, Survey }
import ./tank { Tank }
import ./tank_spec {
  holds_no_longer_than_a_flash, keeps_drawing, serves_all_rests, serves_flash_rests,
}

// A pulse is planted between the waves that come from elsewhere. If they leave no room for this
// many steps, the keeper hushes the whole colony, so that all its sites can start together.
const patience = 90

pub type Keeper {
  pub readonly survey: Survey = Survey {},
  waited: Int = 0,
  // The rings of the sites that have had their hush. In a tight mesh there may never be room for
  // them all, and the rest of the show shouldn't keep being stopped for them. A lone loop does have
  // room, so it may have another after any change.
  hushed_for: Set<List<Int>> = Set(),
  // The rings that had a pulse when the keeper last left the tank.
  circling: List<List<Int>> = [],
}

pub fn Keeper.new() -> Keeper { Keeper {} }

// Call this whenever the drawing or the count of rest has changed.
pub fn Keeper.look_again(edit self, tank: Tank) {
  @survey = Survey.of(tank)
  unseeded = (@survey.patches + @survey.loops).filter(
    site => site.kind != :lone_loop and not site.has_pulse(tank)
  )
  @hushed_for = Set.of(unseeded.map(site => site.seed.ring).filter(it => @hushed_for.has(it)))
  @waited = 0
}

// Call this when the show starts from the top. The keeper forgets the last one, but for its survey.
pub fn Keeper.start_from_top(edit self) { self = Keeper { survey: @survey } }

// Call this after each step.
pub fn Keeper.tend(edit self, edit tank: Tank) {
  // It's lent the page's tank, so it has to keep the rules as the tank's own methods do.
  claim serves_all_rests(old tank, tank) and keeps_drawing(old tank, tank)
  claim serves_flash_rests(old tank, tank) and holds_no_longer_than_a_flash(old tank, tank)
  claim tank.now == old tank.now and tank.top == old tank.top and tank.rest == old tank.rest
  claim identical(tank.mesh, old tank.mesh) and identical(tank.beacons, old tank.beacons)

  // The first seeds are planted in a show's first step.
  claim if old tank.now <= old tank.top { identical(tank, old tank) }

  if tank.count() < 1 { return }
  @notice_losses(tank)

  // An opening's seeds may lie over one another, so they're all judged before any is planted.
  for seed in @survey.opening.filter(seed => seed.has_room_in(tank)) { @plant(seed, edit tank) }
  @survey.in_sowing_order(site => @sow(site, edit tank))
  @waited += 1
  if @waited == patience { @make_room(edit tank) }
  @circling = @survey.rings_with_pulses(tank)
}

// A step never ends a pulse, so one that has gone was ended by a person, and its site starts
// waiting afresh. The keeper's own doings don't count, or one hush could lead to another for ever.
fn Keeper.notice_losses(edit self, tank: Tank) {
  for cells in @circling {
    if ring.has_pulse_either_way(tank, cells) { continue }
    _ = @hushed_for.swap_remove(cells)
    @waited = 0
  }
}

fn Keeper.sow(self, site: Site, edit tank: Tank) {
  if site.seed.has_room_in(tank) { @plant(site.seed, edit tank) }
}

// A seed that lies across a lone loop is tried on a copy, and left out if it ends that loop's
// pulse.
fn Keeper.plant(self, seed: Seed, edit tank: Tank) {
  cells = Set.of(seed.cells())
  at_risk = @survey.loops.filter(
    site => site.kind == :lone_loop
      and site.seed.ring.any(cell => cells.has(cell))
      and site.has_pulse(tank)
  )
  if not at_risk.is_empty() {
    var trial = copy tank
    if not trial.plant(seed) or not at_risk.all(site => site.has_pulse(trial)) { return }
  }

  _ = tank.plant(seed)
}

fn Keeper.make_room(edit self, edit tank: Tank) {
  var crowded = Set<Int>()
  for site in @survey.patches + @survey.loops {
    if site.has_pulse(tank) or @hushed_for.has(site.seed.ring) { continue }
    @hushed_for.add(site.seed.ring)
    crowded.add(site.seed.ring[0])
  }

  for colony in tank.mesh.groups(tank.cells.map(cell => cell.species is not none)) {
    if colony.any(cell => crowded.has(cell)) { tank.hush(colony) }
  }
}
