import ./brush { Brush }
import ./mesh { longest_link }
import ./sketch { Bubble, at, bubble_bath, circle, empty_tank, line, period_of, run }
import ./tank { Rest }

// The numbers of long loops, short loops and patches.
fn census(tank: Tank) -> (Int, Int, Int) {
  survey = Survey.of(tank)
  (survey.loops.size, survey.short_loops.size, survey.patches.size)
}

expect census(empty_tank()) == (0, 0, 0)

test "a line from side to side encloses nothing" {
  var tank = empty_tank()
  line(edit tank, :ribbon, at(0.0, 20.0), at(60.0, 20.0))
  line(edit tank, :ribbon, at(30.0, 0.0), at(30.0, 40.0))
  expect census(tank) == (0, 0, 0)
}

test "loops are found when they're nested, crossed or divided" {
  var tank = empty_tank()
  circle(edit tank, :thread, at(22.0, 20.0), 16.0)
  circle(edit tank, :ribbon, at(18.0, 20.0), 6.0)
  expect census(tank) == (2, 0, 0)
  circle(edit tank, :thread, at(44.0, 20.0), 13.0)
  expect census(tank) == (4, 0, 0)
  line(edit tank, :thread, at(47.0, 2.0), at(47.0, 38.0))
  expect census(tank) == (5, 0, 0)
}

test "a loop is short if its steps are no more than the flash and the rest" {
  var tank = empty_tank()
  circle(edit tank, :thread, at(30.0, 20.0), 4.0)
  steps = Survey.of(tank).loops[0].steps()
  tank.set_rest(steps - 2)
  expect census(tank) == (1, 0, 0)
  tank.set_rest(steps - 1)
  expect census(tank) == (0, 1, 0)
  expect Survey.of(tank).short_loops[0].steps == steps
}

test "a thick loop is measured along its inner edge" {
  var tank = empty_tank(rest: 40)
  for radius in 5..12 { circle(edit tank, :ribbon, at(30.0, 20.0), F64(radius)) }
  expect census(tank) == (0, 1, 0)
}

test "a broad patch grows a spiral, which lights all of it again and again" {
  var tank = empty_tank(rest: each(4, 8, 20))
  line(edit tank, :patch, at(20.0, 20.0), at(40.0, 20.0))
  expect census(tank) == (0, 0, 1)
  patch = Survey.of(tank).patches[0]
  expect tank.plant(patch.seed)
  run(edit tank, 100)
  expect patch.has_pulse(tank)
  for cell in tank.mesh.within(at(30.0, 20.0), 9.0) {
    expect tank.now - tank.cells[cell].flashed_at < patch.steps()
  }
}

test "patches that only a thread joins are separate" {
  var tank = empty_tank()
  line(edit tank, :patch, at(13.0, 20.0), at(13.0, 20.0))
  line(edit tank, :patch, at(47.0, 20.0), at(47.0, 20.0))
  line(edit tank, :thread, at(13.0, 20.0), at(47.0, 20.0))
  expect census(tank) == (0, 0, 2)
}

// The light itself is the judge here. If there were a shorter way round, it would take that.
test "a loop's pulse takes just the steps that were measured" (
  x: u8,
  y: u8,
  size: u8,
  thick: Bool,
) {
  var tank = empty_tank(rest: 4)
  center = at(20.0 + F64(x) / 12.0, 18.0 + F64(y) / 64.0)
  circle(edit tank, if thick { Brush.ribbon } else { :thread }, center, 5.0 + F64(size) / 25.0)
  [site] = Survey.of(tank).loops else panic("a circle is one loop")
  expect tank.plant(site.seed)
  run(edit tank, 200)
  expect period_of(edit tank, site.seed.ring[0]) == site.steps()
}

fn passes_left_of(place: Point, a: Point, b: Point) -> Bool {
  (a.y < place.y) != (b.y < place.y) and a.toward(b, (place.y - a.y) / (b.y - a.y)).x < place.x
}

// A slow model, which shares nothing with the gate. A walk that ends where it began has gone round
// a place if it has passed to the left of it an odd number of times.
fn quickest_lap_from(tank: Tank, start: Int, place: Point) -> Int? {
  var seen = Set.of([(start, false)]), layer: List<(Int, Bool)> = [(start, false)], steps = 0
  while not layer.is_empty() {
    if seen.has((start, true)) { return steps }
    var next = List<(Int, Bool)>()
    for (cell, is_odd) in layer {
      for other in tank.mesh.neighbors[cell] {
        passes = passes_left_of(place, tank.mesh.point(cell), tank.mesh.point(other))
        state = (other, is_odd != passes)
        if not tank.is_painted(other) or seen.has(state) { continue }
        seen.add(state)
        next.push(state)
      }
    }

    layer = next
    steps += 1
  }

  none
}

// Every lap has to pass to the left somewhere, so it's enough to start from there.
fn quickest_lap(tank: Tank, place: Point) -> Int? {
  var laps = List<Int>()
  for cell, neighbors in tank.mesh.neighbors {
    if not tank.is_painted(cell) { continue }
    point = tank.mesh.point(cell)
    if not neighbors.any(other => passes_left_of(place, point, tank.mesh.point(other))) { continue }
    if quickest_lap_from(tank, cell, place) is some(steps) { laps.push(steps) }
  }

  laps.min()
}

test "each pool's loop is long or short by the quickest of all the ways round it" (
  bubbles: [Bubble; 5],
  rest: Rest,
) {
  set_time_limit(2m)
  tank = bubble_bath(bubbles, rest)
  var long = List<(Point, Int)>(), short = List<(Point, Int)>()
  for pool in tank.mesh.groups(tank.cells.map(cell => cell.species is none)) {
    if pool.size <= 3 { continue }
    center = tank.mesh.point(tank.mesh.middle_of(pool))
    steps = quickest_lap(tank, center) else continue
    if steps > rest + 1 { long.push((center, steps)) } else { short.push((center, steps)) }
  }

  survey = Survey.of(tank)
  expect survey.loops.map(site => (site.center, site.steps())) == long
  expect survey.short_loops.map(it => (it.center, it.steps)) == short
}

// A tank that refused every seed would keep all its claims, so this asks for the other half.
test "a rested tank accepts each seed that's found, and lights only a line across its ring" (
  bubbles: [Bubble; 8],
  rest: Rest,
) {
  tank = bubble_bath(bubbles, rest)
  survey = Survey.of(tank)
  for site in survey.loops + survey.patches {
    var seeded = copy tank
    expect seeded.plant(site.seed)
    start = tank.mesh.point(site.seed.ring[0])
    for cell in 0..tank.cells.size {
      expect seeded.is_lit(cell) == site.seed.front.has(cell)
      if seeded.is_lit(cell) {
        expect (tank.mesh.point(cell).x - start.x).abs() < longest_link
      }
    }
  }
}

test "a seed's front spans a short loop that sits on its gate" {
  var tank = empty_tank(rest: 30)
  circle(edit tank, :thread, at(30.0, 24.0), 14.0)
  circle(edit tank, :thread, at(30.0, 6.5), 4.0)
  expect census(tank) == (1, 1, 0)
  heights = Survey.of(tank).loops[0].seed.front.map(cell => tank.mesh.point(cell).y)
  expect heights.any(y => y > 8.0) and heights.any(y => y < 5.0)
}
