import ./beacon { Timing }
import ./brush { Brush }
import ./point { Point }
import ./ring
import ./sketch { at, cell_at, circle, empty_tank, is_dark, line, period_of, run, tight_mesh }
import ./stage { Stage }
import ./tank { Rest }

fn survey_and_play(edit stage: Stage, steps: Int) {
  stage.survey()
  stage.play(steps)
}

test "a loop gets one pulse, and no more when it's looked at again" {
  var stage = Stage { tank: empty_tank() }
  circle(edit stage.tank, :ribbon, at(30.0, 20.0), 15.0)
  for _ in 0..5 { survey_and_play(edit stage, 130) }
  site = stage.keeper.survey.loops[0]
  expect ring.pulses_on(stage.tank, site.seed.ring) == 1
  expect period_of(edit stage.tank, site.seed.ring[0]) == site.steps()
}

test "a short loop and a plain line are left dark" {
  var stage = Stage { tank: empty_tank(rest: 30) }
  circle(edit stage.tank, :thread, at(30.0, 20.0), 3.5)
  line(edit stage.tank, :ribbon, at(5.0, 5.0), at(55.0, 5.0))
  survey_and_play(edit stage, 200)
  expect stage.keeper.survey.short_loops.size == 1
    and stage.tank.cells.all(cell => cell.flashed_at < 0)
}

test "a loop that's closed while a spiral's waves crowd it still gets a pulse of its own" {
  var stage = Stage { tank: empty_tank() }
  line(edit stage.tank, :patch, at(14.0, 20.0), at(14.0, 20.0))
  circle(edit stage.tank, :thread, at(46.0, 20.0), 10.0)
  line(edit stage.tank, :thread, at(14.0, 20.0), at(36.0, 20.0))
  line(edit stage.tank, :eraser, at(56.0, 20.0), at(56.0, 20.0))
  survey_and_play(edit stage, 100)
  circle(edit stage.tank, :thread, at(46.0, 20.0), 10.0)
  survey_and_play(edit stage, 50)
  expect not stage.keeper.survey.loops[0].has_pulse(stage.tank)
  survey_and_play(edit stage, 120)
  expect stage.is_all_circling()
}

// The spiral's waves leave no room on the loop, so its pulse can only start along with theirs.
fn crowded_loop() -> Tank {
  var tank = empty_tank()
  line(edit tank, :patch, at(14.0, 20.0), at(14.0, 20.0))
  circle(edit tank, :thread, at(46.0, 20.0), 10.0)
  line(edit tank, :thread, at(14.0, 20.0), at(36.0, 20.0))
  tank
}

test "a crowded loop gets its pulse back when a tap has ended it" {
  var stage = Stage { tank: crowded_loop() }
  survey_and_play(edit stage, 200)
  site = copy stage.keeper.survey.loops[0]
  expect site.has_pulse(stage.tank)
  for cell in site.seed.ring {
    if site.has_pulse(stage.tank) { stage.tank.spark(cell) }
  }

  expect not site.has_pulse(stage.tank)
  stage.play(200)
  expect site.has_pulse(stage.tank)
}

// The keeper stands back during a stroke, and here the spiral gets going again meanwhile.
test "a lone loop has another hush if a stroke crowds it during its first" {
  var stage = Stage { tank: crowded_loop() }
  (patch, site) = (Survey.of(stage.tank).patches[0], Survey.of(stage.tank).loops[0])
  expect stage.tank.plant(patch.seed)
  run(edit stage.tank, 100)
  survey_and_play(edit stage, 90)
  expect not site.has_pulse(stage.tank) and not patch.has_pulse(stage.tank)
  run(edit stage.tank, stage.tank.recovery())
  expect stage.tank.plant(patch.seed)
  run(edit stage.tank, 100)
  survey_and_play(edit stage, 200)
  expect site.has_pulse(stage.tank) and patch.has_pulse(stage.tank)
}

test "no seed ends a lone loop's pulse, though a spiral's lies across its way" {
  var stage = Stage { tank: empty_tank() }
  circle(edit stage.tank, :thread, at(30.0, 20.0), 17.0)
  survey_and_play(edit stage, 1)
  dab = at(30.0, 20.0) + Point.polar(17.0, F64(each(0..12)) * 0.5)
  line(edit stage.tank, :patch, dab, dab)
  stage.survey()
  for _ in 1..patience {
    had_pulse = stage.keeper.survey.loops[0].has_pulse(stage.tank)
    stage.play(1)
    expect stage.keeper.survey.loops[0].has_pulse(stage.tank) or not had_pulse
  }
}

type Upset = taps(u8) | hush | hush_then_tap(u8)

test "whatever upsets a crowded loop, and however often, its pulse comes back and is left alone" (
  upsets: [(Upset, u8); 4],
) {
  set_time_limit(2m)
  var stage = Stage { tank: crowded_loop() }
  survey_and_play(edit stage, 100)
  cells = copy stage.keeper.survey.loops[0].seed.ring
  everywhere = List.filled_by(stage.tank.cells.size, cell => cell)
  for (upset, pause) in upsets {
    match upset {
      :taps(count) => for cell in cells[..Int(count) % cells.size] { stage.tank.spark(cell) }
      :hush => stage.tank.hush(everywhere)
      :hush_then_tap(place) => {
        stage.tank.hush(everywhere)
        for _ in 0..stage.tank.recovery() { stage.tank.step() }
        stage.tank.spark(cells[Int(place) % cells.size])
      }
    }

    stage.play(pause)
  }

  stage.play(120)
  expect stage.is_all_circling()
  var untended = copy stage.tank
  run(edit untended, 100)
  stage.play(100)
  expect stage.tank.cells == untended.cells
}

test "loops that share their sides all get pulses" {
  var stage = Stage { tank: empty_tank() }
  brush = each(Brush.thread, Brush.ribbon)
  for x in [5.0, 22.0, 38.0, 55.0] { line(edit stage.tank, brush, at(x, 3.0), at(x, 37.0)) }
  for y in [3.0, 20.0, 37.0] { line(edit stage.tank, brush, at(5.0, y), at(55.0, y)) }
  survey_and_play(edit stage, 400)
  expect stage.keeper.survey.loops.size == 6 and stage.is_all_circling()
}

type Corner { x: u8, y: u8, is_thick: Bool }

fn scribble(corners: [Corner], rest: Rest) -> Tank {
  var tank = empty_tank(rest: rest)
  points = corners.map(corner => at(F64(corner.x) * 0.23, F64(corner.y) * 0.15))
  for i in 1..points.size {
    line(edit tank, if corners[i].is_thick { :ribbon } else { :thread }, points[i - 1], points[i])
  }

  tank
}

test "a scribble comes alive if it has a long loop or a patch, and only then" (
  corners: [Corner; 7],
  rest: Rest,
) {
  var stage = Stage { tank: scribble(corners, rest) }
  survey_and_play(edit stage, 400)
  expect is_dark(stage.tank)
    == (stage.keeper.survey.loops.is_empty() and stage.keeper.survey.patches.is_empty())

  // A loop that has no room for a pulse of its own is lit by those of its neighbors.
  for site in stage.keeper.survey.loops {
    expect site.seed.ring.all(cell => stage.tank.cells[cell].flashed_at > 150)
  }
}

// This finds the enclosed pools another way, as those that keep clear of the tank's sides.
test "no loop in a scribble is overlooked" (corners: [Corner; 9], rest: Rest) {
  tank = scribble(corners, rest)
  survey = Survey.of(tank)
  centers = survey.loops.map(site => site.center) + survey.short_loops.map(short => short.center)
  for pool in tank.mesh.groups(tank.cells.map(cell => cell.species is none)) {
    if pool.size <= 3 or pool.any(cell => tank.mesh.is_by_side(cell)) { continue }
    expect pool.count(cell => centers.has(tank.mesh.point(cell))) == 1
  }
}

test "thickening a loop while its pulse goes round neither turns it back nor earns it a second" {
  var stage = Stage { tank: empty_tank() }
  circle(edit stage.tank, :thread, at(30.0, 20.0), 15.0)
  survey_and_play(edit stage, each(20, 33, 47))
  circle(edit stage.tank, :ribbon, at(30.0, 20.0), 15.0)
  survey_and_play(edit stage, 80)
  site = stage.keeper.survey.loops[0]
  expect period_of(edit stage.tank, site.seed.ring[0]) == site.steps()
}

test "a tight mesh is hushed only once, and a loop that's apart from it isn't hushed at all" {
  var stage = Stage { tank: tight_mesh() }, hushes = 0, was_alight = true
  circle(edit stage.tank, :thread, at(50.0, 20.0), 7.0)
  for step in 0..600 {
    if step % 200 == 0 { stage.survey() }
    stage.play(1)
    expect stage.tank.mesh.within(at(50.0, 20.0), 9.0).any(cell => stage.tank.is_lit(cell))
    is_alight = stage.tank.mesh.within(at(15.0, 20.0), 25.0).any(cell => stage.tank.is_lit(cell))
    if was_alight and not is_alight { hushes += 1 }
    was_alight = is_alight
  }

  expect hushes == 1 and not stage.is_all_circling()
}

// The long loop's gate runs up through the short one, and so through the island.
test "an island stays dark inside a short loop that sits on top of a long one" {
  var stage = Stage { tank: empty_tank(rest: 40) }
  circle(edit stage.tank, :thread, at(30.0, 8.0), 2.5)
  island = stage.tank.mesh.within(at(30.0, 8.0), 5.0).filter(cell => stage.tank.is_painted(cell))
  circle(edit stage.tank, :thread, at(30.0, 8.0), 6.0)
  circle(edit stage.tank, :thread, at(30.0, 26.0), 12.0)
  survey_and_play(edit stage, 200)
  expect stage.keeper.survey.loops.size == 1 and stage.is_all_circling()
  expect island.all(
    cell => stage.tank.cells[cell].flashed_at < 0 and stage.tank.cells[cell].all_rests_end_at == 0
  )
}

fn put_beacon(edit tank: Tank, cell: Int) { tank.set_beacons(Map.of_pairs([(cell, Timing {})])) }

test "a patch and a loop that have a beacon flash only with it, until they're cut off from it" {
  var stage = Stage { tank: crowded_loop() }
  seeds = (Survey.of(stage.tank).loops + Survey.of(stage.tank).patches).map(site => site.seed)
  put_beacon(edit stage.tank, cell_at(stage.tank, 14.0, 20.0))
  for seed in seeds { expect not stage.tank.plant(seed) }
  survey_and_play(edit stage, 47)
  expect stage.keeper.survey == Survey {} and stage.tank.cells.all(cell => cell.flashed_at < 0)
  stage.play(96)
  for seed in seeds { expect not ring.has_pulse_either_way(stage.tank, seed.ring) }
  expect stage.tank.cells.all(cell => cell.species is none or 96 <= cell.flashed_at)
  line(edit stage.tank, :eraser, at(30.0, 20.0), at(30.0, 20.0))
  survey_and_play(edit stage, 60)
  expect stage.keeper.survey.loops.size == 1 and stage.keeper.survey.patches.is_empty()
  expect stage.is_all_circling()
}

test "a loop's pulse runs on when a stroke joins it to a beacon" {
  var stage = Stage { tank: empty_tank() }
  circle(edit stage.tank, :thread, at(46.0, 20.0), 10.0)
  line(edit stage.tank, :thread, at(5.0, 20.0), at(20.0, 20.0))
  put_beacon(edit stage.tank, cell_at(stage.tank, 5.0, 20.0))
  survey_and_play(edit stage, each(20, 45, 70))
  site = copy stage.keeper.survey.loops[0]
  line(edit stage.tank, :thread, at(20.0, 20.0), at(36.0, 20.0))
  survey_and_play(edit stage, 400)
  expect stage.keeper.survey.loops.is_empty() and site.has_pulse(stage.tank)
}

// This finds the beacon's colony another way, by the mesh's groups.
test "a beacon takes its own colony out of the survey, and leaves the rest as they were" (
  bubbles: [sketch.Bubble; 4],
  rest: Rest,
  choice: u8,
) {
  var tank = sketch.bubble_bath(bubbles, rest)
  colonies = tank.mesh.groups(tank.cells.map(cell => cell.species is not none))
  led = colonies[Int(choice) % colonies.size]
  before = Survey.of(tank)
  put_beacon(edit tank, led[led.size / 2])
  after = Survey.of(tank)
  expect after.loops == before.loops.filter(site => not led.has(site.seed.ring[0]))
  expect after.patches == before.patches.filter(site => not led.has(site.seed.ring[0]))
  if colonies.size == 1 { expect after == Survey {} }
}
