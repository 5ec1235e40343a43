import ./sketch {
  Bubble, at, bubble_bath, cell_at, empty_tank, full_size_tank, is_dark, line, microbe_near, square,
}
import ./stage { Stage }
import ./tank { Rest, Tank }

fn line_tank(rest: Rest = 8) -> Tank {
  var tank = empty_tank(rest: rest)
  line(edit tank, :thread, at(10.0, 20.0), at(50.0, 20.0))
  tank
}

// Plays with the seeding off, and returns the steps in which a cell was lit.
fn lit_steps(edit tank: Tank, cell: Int, steps: Int) -> List<Int> {
  var stage = Stage { tank, is_seeding: false }, lit = List<Int>()
  for _ in 0..steps {
    stage.play(1)
    if stage.tank.is_lit(cell) { lit.push(stage.tank.now) }
  }

  tank = stage.tank
  lit
}

// When a beacon at the end of a line flashes in the first 64 steps.
fn flashes(beat: Beat, delay: Int, rest: Rest) -> List<Int> {
  var tank = line_tank(rest: rest)
  cell = cell_at(tank, 10.0, 20.0)
  tank.set_beacons(Map.of_pairs([(cell, Timing { beat, delay })]))
  lit_steps(edit tank, cell, 64)
}

expect flashes(20, 0, 8) == [20, 40, 60]
expect flashes(20, 19, 8) == [19, 39, 59]
expect flashes(240, 1, 8) == [1]
expect flashes(10, 0, 8) == [10, 20, 30, 40, 50, 60]

// The beacon itself has recovered after nine steps, but its neighbor hasn't.
expect flashes(9, 0, 8) == [9, 27, 45, 63]
expect flashes(6, 0, 40) == [6, 48]

test "a beacon that's placed late keeps time with the others, and a hush costs it just one beat" {
  var tank = line_tank()
  cell = cell_at(tank, 10.0, 20.0)
  expect lit_steps(edit tank, cell, 33).is_empty()
  tank.set_beacons(Map.of_pairs([(cell, Timing { beat: 20, delay: 5 })]))
  expect lit_steps(edit tank, cell, 27) == [45]
  tank.hush([cell])
  expect lit_steps(edit tank, cell, 50) == [85, 105]
}

test "two beacons that touch both flash if they're due together, and otherwise the later skips" {
  var tank = line_tank()
  first = cell_at(tank, 30.0, 20.0)
  second = tank.mesh.neighbors[first].first_where(it => tank.is_painted(it)) else panic("a line")
  delay = each(5, 6, 7)
  tank.set_beacons(Map.of_pairs([(first, Timing { delay: 5 }), (second, Timing { delay })]))
  var stage = Stage.of(tank), flashed = List<(Int, Int)>()
  for _ in 0..48 {
    for cell in stage.step() { flashed.push((stage.tank.now, cell)) }
  }

  expect flashed == if delay == 5 { [(5, first), (5, second)] } else { [(5, first)] }
}

test "recoloring a microbe keeps its beacon, and erasing it removes that for good" {
  var tank = line_tank()
  cell = cell_at(tank, 10.0, 20.0)
  tank.set_beacons(Map.of_pairs([(cell, Timing {})]))
  tank.paint(cell, :coral)
  expect lit_steps(edit tank, cell, 50) == [48]
  tank.paint(cell, none)
  tank.paint(cell, :coral)
  expect lit_steps(edit tank, cell, 50).is_empty()
}

fn first_cells(count: Int) -> List<Int> { List.filled_by(count, cell => cell) }

test "the tank holds 64 beacons, and one that's tapped twice or is already there counts once" {
  sixty = placed(Beacons(), first_cells(60)) else panic("there's room")
  expect placed(sixty, first_cells(64) + [63])?.size == 64
  expect placed(sixty, first_cells(65)) is none
}

fn square_tank() -> Tank {
  var tank = full_size_tank()
  square(edit tank, at(20.0, 20.0), 30.0)
  tank
}

test "a beacon's light reaches the far end of its line 56 steps later, and never the next line" {
  var tank = full_size_tank()
  for y in [50.0, 60.0] { line(edit tank, :thread, at(20.0, y), at(80.0, y)) }
  tank.set_beacons(Map.of_pairs([(microbe_near(tank, 20.0, 50.0), Timing {})]))
  expect lit_steps(edit tank, microbe_near(tank, 80.0, 50.0), 210) == [104, 152, 200]
  for cell in 0..tank.cells.size {
    if tank.mesh.point(cell).y > 55.0 { expect not tank.cells[cell].has_flashed }
  }
}

test "a beacon's flash goes both ways round a loop, and cancels at the far side" {
  var tank = square_tank()
  tank.set_beacons(Map.of_pairs([(microbe_near(tank, 35.0, 20.0), Timing { beat: 240 })]))
  far = microbe_near(tank, 35.0, 50.0)
  [arrival] = lit_steps(edit tank, far, 400) else panic("it's lit once")
  for x in [20.0, 50.0] {
    expect 240 < tank.cells[microbe_near(tank, x, 35.0)].flashed_at < arrival - 20
  }

  expect is_dark(tank)
}

test "two beacons that are out of step leave no pulse circling their loop" {
  var tank = square_tank()
  (top, side) = (microbe_near(tank, 35.0, 20.0), microbe_near(tank, 50.0, 35.0))
  tank.set_beacons(Map.of_pairs([(top, Timing {}), (side, Timing { beat: 11 })]))
  expect lit_steps(edit tank, side, 500).size > 40
  tank.set_beacons(Beacons())
  sketch.run(edit tank, 100)
  expect is_dark(tank)
}

// The model knows only the step in which each cell last flashed.
test "beacons flash as the plain rules say, and all light ends once they're gone" (
  bubbles: [Bubble; 3],
  rest: Rest,
  choices: [(u16, u8, u8); 6],
) {
  var tank = bubble_bath(bubbles, rest), beacons = Beacons()
  microbes = first_cells(tank.cells.size).filter(cell => tank.is_painted(cell))
  for (place, length, offset) in choices {
    beat = 6 + Int(length) % 30
    beacons[microbes[Int(place) % microbes.size]] = Timing { beat, delay: Int(offset) % beat }
  }

  tank.set_beacons(beacons)
  var last = List.filled(tank.cells.size, -100)
  for now in 1..=120 {
    woken = microbes.filter(
      cell => now - last[cell] >= rest + 2
        and tank.mesh.neighbors[cell].any(other => last[other] == now - 1)
    )
    for cell in woken { last[cell] = now }
    due = beacons.keys().filter(cell => now % beacons[cell].beat == beacons[cell].delay)
    free = due.filter(cell => ([cell] + tank.mesh.neighbors[cell]).all(it => now - last[it] > rest))
    for cell in free { last[cell] = now }
    tank.step()
    expect tank.flash_beacons() == free
    expect microbes.all(cell => tank.is_lit(cell) == (last[cell] == now))
  }

  tank.set_beacons(Beacons())
  sketch.run(edit tank, 150)
  expect is_dark(tank)
}
