import ./beacon { Timing }
import ./brush { Brush }
import ./point { Point }
import ./ring
import ./sketch { at, circle, empty_tank, is_dark, line, period_of, run }
import ./tank { Rest }

fn keep(edit keeper: Keeper, edit tank: Tank, steps: Int) {
  keeper.look_again(tank)
  tend(edit keeper, edit tank, steps)
}

// Runs on with no change to the drawing.
fn tend(edit keeper: Keeper, edit tank: Tank, steps: Int) {
  for _ in 0..steps {
    tank.step()
    _ = tank.flash_beacons()
    keeper.tend(edit tank)
  }
}

fn all_have_pulses(survey: Survey, tank: Tank) -> Bool {
  (survey.loops + survey.patches).all(site => site.has_pulse(tank))
}

test "a loop gets one pulse, and no more when it's looked at again" {
  var tank = empty_tank(), keeper = Keeper()
  circle(edit tank, :ribbon, at(30.0, 20.0), 15.0)
  for _ in 0..5 { keep(edit keeper, edit tank, 130) }
  site = keeper.survey.loops[0]
  expect ring.pulses_on(tank, site.seed.ring) == 1
  expect period_of(edit tank, site.seed.ring[0]) == site.steps()
}

test "a short loop and a plain line are left dark" {
  var tank = empty_tank(rest: 30), keeper = Keeper()
  circle(edit tank, :thread, at(30.0, 20.0), 3.5)
  line(edit tank, :ribbon, at(5.0, 5.0), at(55.0, 5.0))
  keep(edit keeper, edit tank, 200)
  expect keeper.survey.short_loops.size == 1 and tank.cells.all(cell => cell.flashed_at < 0)
}

test "a loop that's closed while a spiral's waves crowd it still gets a pulse of its own" {
  var tank = empty_tank(), keeper = Keeper()
  line(edit tank, :patch, at(14.0, 20.0), at(14.0, 20.0))
  circle(edit tank, :thread, at(46.0, 20.0), 10.0)
  line(edit tank, :thread, at(14.0, 20.0), at(36.0, 20.0))
  line(edit tank, :eraser, at(56.0, 20.0), at(56.0, 20.0))
  keep(edit keeper, edit tank, 100)
  circle(edit tank, :thread, at(46.0, 20.0), 10.0)
  keep(edit keeper, edit tank, 50)
  expect not keeper.survey.loops[0].has_pulse(tank)
  keep(edit keeper, edit tank, 120)
  expect all_have_pulses(keeper.survey, tank)
}

// The spiral's waves leave no room on the loop, so its pulse can only start along with theirs.
fn crowded_loop() -> Tank {
  var tank = empty_tank()
  line(edit tank, :patch, at(14.0, 20.0), at(14.0, 20.0))
  circle(edit tank, :thread, at(46.0, 20.0), 10.0)
  line(edit tank, :thread, at(14.0, 20.0), at(36.0, 20.0))
  tank
}

test "a crowded loop gets its pulse back when a tap has ended it" {
  var tank = crowded_loop(), keeper = Keeper()
  keep(edit keeper, edit tank, 200)
  site = copy keeper.survey.loops[0]
  expect site.has_pulse(tank)
  for cell in site.seed.ring {
    if site.has_pulse(tank) { tank.spark(cell) }
  }

  expect not site.has_pulse(tank)
  tend(edit keeper, edit tank, 200)
  expect site.has_pulse(tank)
}

// The keeper stands back during a stroke, and here the spiral gets going again meanwhile.
test "a lone loop has another hush if a stroke crowds it during its first" {
  var tank = crowded_loop(), keeper = Keeper()
  (patch, site) = (Survey.of(tank).patches[0], Survey.of(tank).loops[0])
  expect tank.plant(patch.seed)
  run(edit tank, 100)
  keep(edit keeper, edit tank, 90)
  expect not site.has_pulse(tank) and not patch.has_pulse(tank)
  run(edit tank, tank.recovery())
  expect tank.plant(patch.seed)
  run(edit tank, 100)
  keep(edit keeper, edit tank, 200)
  expect site.has_pulse(tank) and patch.has_pulse(tank)
}

test "no seed ends a lone loop's pulse, though a spiral's lies across its way" {
  var tank = empty_tank(), keeper = Keeper()
  circle(edit tank, :thread, at(30.0, 20.0), 17.0)
  keep(edit keeper, edit tank, 1)
  dab = at(30.0, 20.0) + Point.polar(17.0, F64(each(0..12)) * 0.5)
  line(edit tank, :patch, dab, dab)
  keeper.look_again(tank)
  for _ in 1..patience {
    had_pulse = keeper.survey.loops[0].has_pulse(tank)
    tend(edit keeper, edit tank, 1)
    expect keeper.survey.loops[0].has_pulse(tank) or not had_pulse
  }
}

type Upset = taps(u8) | hush | hush_then_tap(u8)

test "whatever upsets a crowded loop, and however often, its pulse comes back and is left alone" (
  upsets: [(Upset, u8); 4],
) {
  set_time_limit(2m)
  var tank = crowded_loop(), keeper = Keeper()
  keep(edit keeper, edit tank, 100)
  cells = copy keeper.survey.loops[0].seed.ring
  everywhere = List.filled_by(tank.cells.size, cell => cell)
  for (upset, pause) in upsets {
    match upset {
      :taps(count) => for cell in cells[..Int(count) % cells.size] { tank.spark(cell) }
      :hush => tank.hush(everywhere)
      :hush_then_tap(place) => {
        tank.hush(everywhere)
        for _ in 0..tank.recovery() { tank.step() }
        tank.spark(cells[Int(place) % cells.size])
      }
    }

    tend(edit keeper, edit tank, pause)
  }

  tend(edit keeper, edit tank, 120)
  expect all_have_pulses(keeper.survey, tank)
  var untended = copy tank
  run(edit untended, 100)
  tend(edit keeper, edit tank, 100)
  expect tank.cells == untended.cells
}

test "loops that share their sides all get pulses" {
  var tank = empty_tank(), keeper = Keeper()
  brush = each(Brush.thread, Brush.ribbon)
  for x in [5.0, 22.0, 38.0, 55.0] { line(edit tank, brush, at(x, 3.0), at(x, 37.0)) }
  for y in [3.0, 20.0, 37.0] { line(edit tank, brush, at(5.0, y), at(55.0, y)) }
  keep(edit keeper, edit tank, 400)
  expect keeper.survey.loops.size == 6 and all_have_pulses(keeper.survey, tank)
}

type Corner { x: u8, y: u8, is_thick: Bool }

fn scribble(corners: [Corner], rest: Rest) -> Tank {
  var tank = empty_tank(rest: rest)
  points = corners.map(corner => at(F64(corner.x) * 0.23, F64(corner.y) * 0.15))
  for i in 1..points.size {
    line(edit tank, if corners[i].is_thick { :ribbon } else { :thread }, points[i - 1], points[i])
  }

  tank
}

test "a scribble comes alive if it has a long loop or a patch, and only then" (
  corners: [Corner; 7],
  rest: Rest,
) {
  var tank = scribble(corners, rest), keeper = Keeper()
  keep(edit keeper, edit tank, 400)
  expect is_dark(tank) == (keeper.survey.loops.is_empty() and keeper.survey.patches.is_empty())

  // A loop that has no room for a pulse of its own is lit by those of its neighbors.
  for site in keeper.survey.loops {
    expect site.seed.ring.all(cell => tank.cells[cell].flashed_at > 150)
  }
}

// This finds the enclosed pools another way, as those that keep clear of the tank's sides.
test "no loop in a scribble is overlooked" (corners: [Corner; 9], rest: Rest) {
  tank = scribble(corners, rest)
  survey = Survey.of(tank)
  centers = survey.loops.map(site => site.center) + survey.short_loops.map(short => short.center)
  for pool in tank.mesh.groups(tank.cells.map(cell => cell.species is none)) {
    if pool.size <= 3 or pool.any(cell => tank.mesh.is_by_side(cell)) { continue }
    expect pool.count(cell => centers.has(tank.mesh.point(cell))) == 1
  }
}

test "thickening a loop while its pulse goes round neither turns it back nor earns it a second" {
  var tank = empty_tank(), keeper = Keeper()
  circle(edit tank, :thread, at(30.0, 20.0), 15.0)
  keep(edit keeper, edit tank, each(20, 33, 47))
  circle(edit tank, :ribbon, at(30.0, 20.0), 15.0)
  keep(edit keeper, edit tank, 80)
  site = keeper.survey.loops[0]
  expect period_of(edit tank, site.seed.ring[0]) == site.steps()
}

test "a tight mesh is hushed only once, and a loop that's apart from it isn't hushed at all" {
  var tank = empty_tank(), keeper = Keeper(), hushes = 0, was_alight = true
  for x in 0..7 {
    line(edit tank, :thread, at(3.0 + F64(x) * 5.5, 3.0), at(3.0 + F64(x) * 5.5, 36.0))
  }

  for y in 0..7 {
    line(edit tank, :thread, at(3.0, 3.0 + F64(y) * 5.5), at(36.0, 3.0 + F64(y) * 5.5))
  }

  circle(edit tank, :thread, at(50.0, 20.0), 7.0)
  for step in 0..600 {
    if step % 200 == 0 { keeper.look_again(tank) }
    tank.step()
    keeper.tend(edit tank)
    expect tank.mesh.within(at(50.0, 20.0), 9.0).any(cell => tank.is_lit(cell))
    is_alight = tank.mesh.within(at(15.0, 20.0), 25.0).any(cell => tank.is_lit(cell))
    if was_alight and not is_alight { hushes += 1 }
    was_alight = is_alight
  }

  expect hushes == 1 and not all_have_pulses(keeper.survey, tank)
}

// The long loop's gate runs up through the short one, and so through the island.
test "an island stays dark inside a short loop that sits on top of a long one" {
  var tank = empty_tank(rest: 40), keeper = Keeper()
  circle(edit tank, :thread, at(30.0, 8.0), 2.5)
  island = tank.mesh.within(at(30.0, 8.0), 5.0).filter(cell => tank.is_painted(cell))
  circle(edit tank, :thread, at(30.0, 8.0), 6.0)
  circle(edit tank, :thread, at(30.0, 26.0), 12.0)
  keep(edit keeper, edit tank, 200)
  expect keeper.survey.loops.size == 1 and all_have_pulses(keeper.survey, tank)
  expect island.all(cell => tank.cells[cell].flashed_at < 0 and tank.cells[cell].ready_at == 0)
}

fn put_beacon(edit tank: Tank, cell: Int) { tank.set_beacons(Map.of_pairs([(cell, Timing {})])) }

test "a patch and a loop that have a beacon flash only with it, until they're cut off from it" {
  var tank = crowded_loop(), keeper = Keeper()
  seeds = (Survey.of(tank).loops + Survey.of(tank).patches).map(site => site.seed)
  put_beacon(edit tank, tank.mesh.cell_at(at(14.0, 20.0)) else panic("it's in the tank"))
  for seed in seeds { expect not tank.plant(seed) }
  keep(edit keeper, edit tank, 47)
  expect keeper.survey == Survey {} and tank.cells.all(cell => cell.flashed_at < 0)
  tend(edit keeper, edit tank, 96)
  for seed in seeds { expect not ring.has_pulse_either_way(tank, seed.ring) }
  expect tank.cells.all(cell => cell.species is none or 96 <= cell.flashed_at)
  line(edit tank, :eraser, at(30.0, 20.0), at(30.0, 20.0))
  keep(edit keeper, edit tank, 60)
  expect keeper.survey.loops.size == 1 and keeper.survey.patches.is_empty()
  expect all_have_pulses(keeper.survey, tank)
}

test "a loop's pulse runs on when a stroke joins it to a beacon" {
  var tank = empty_tank(), keeper = Keeper()
  circle(edit tank, :thread, at(46.0, 20.0), 10.0)
  line(edit tank, :thread, at(5.0, 20.0), at(20.0, 20.0))
  put_beacon(edit tank, tank.mesh.cell_at(at(5.0, 20.0)) else panic("it's in the tank"))
  keep(edit keeper, edit tank, each(20, 45, 70))
  site = copy keeper.survey.loops[0]
  line(edit tank, :thread, at(20.0, 20.0), at(36.0, 20.0))
  keep(edit keeper, edit tank, 400)
  expect keeper.survey.loops.is_empty() and site.has_pulse(tank)
}

// This finds the beacon's colony another way, by the mesh's groups.
test "a beacon takes its own colony out of the survey, and leaves the rest as they were" (
  bubbles: [sketch.Bubble; 4],
  rest: Rest,
  choice: u8,
) {
  var tank = sketch.bubble_bath(bubbles, rest)
  colonies = tank.mesh.groups(tank.cells.map(cell => cell.species is not none))
  led = colonies[Int(choice) % colonies.size]
  before = Survey.of(tank)
  put_beacon(edit tank, led[led.size / 2])
  after = Survey.of(tank)
  expect after.loops == before.loops.filter(site => not led.has(site.seed.ring[0]))
  expect after.patches == before.patches.filter(site => not led.has(site.seed.ring[0]))
  if colonies.size == 1 { expect after == Survey {} }
}
