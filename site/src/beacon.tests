import ./sketch { at, empty_tank, line }
import ./tank { Rest, Tank }

fn line_tank(rest: Rest = 8) -> Tank {
  var tank = empty_tank(rest: rest)
  line(edit tank, :thread, at(10.0, 20.0), at(50.0, 20.0))
  tank
}

fn cell_at(tank: Tank, x: F64, y: F64) -> Int {
  tank.mesh.cell_at(at(x, y)) else panic("it's in the tank")
}

// Runs as the page does, and returns the steps in which a cell was lit.
fn lit_steps(edit tank: Tank, cell: Int, steps: Int) -> List<Int> {
  var lit = List<Int>()
  for _ in 0..steps {
    tank.step()
    _ = tank.flash_beacons()
    if tank.is_lit(cell) { lit.push(tank.now) }
  }

  lit
}

// When a beacon at the end of a line flashes in the first 64 steps.
fn flashes(beat: Beat, delay: Int, rest: Rest) -> List<Int> {
  var tank = line_tank(rest: rest)
  cell = cell_at(tank, 10.0, 20.0)
  tank.set_beacons(Map.of_pairs([(cell, Timing { beat, delay })]))
  lit_steps(edit tank, cell, 64)
}

expect flashes(20, 0, 8) == [20, 40, 60]
expect flashes(20, 19, 8) == [19, 39, 59]
expect flashes(240, 1, 8) == [1]
expect flashes(10, 0, 8) == [10, 20, 30, 40, 50, 60]

// The beacon itself has recovered after nine steps, but its neighbor hasn't.
expect flashes(9, 0, 8) == [9, 27, 45, 63]
expect flashes(6, 0, 40) == [6, 48]

test "a beacon that's placed late keeps time with the others, and a hush costs it just one beat" {
  var tank = line_tank()
  cell = cell_at(tank, 10.0, 20.0)
  expect lit_steps(edit tank, cell, 33).is_empty()
  tank.set_beacons(Map.of_pairs([(cell, Timing { beat: 20, delay: 5 })]))
  expect lit_steps(edit tank, cell, 27) == [45]
  tank.hush([cell])
  expect lit_steps(edit tank, cell, 50) == [85, 105]
}

test "two beacons that touch both flash if they're due together, and otherwise the later skips" {
  var tank = line_tank()
  first = cell_at(tank, 30.0, 20.0)
  second = tank.mesh.neighbors[first].first_where(it => tank.is_painted(it)) else panic("a line")
  delay = each(5, 6, 7)
  tank.set_beacons(Map.of_pairs([(first, Timing { delay: 5 }), (second, Timing { delay })]))
  var flashed = List<(Int, Int)>()
  for _ in 0..48 {
    tank.step()
    for cell in tank.flash_beacons() { flashed.push((tank.now, cell)) }
  }

  expect flashed == if delay == 5 { [(5, first), (5, second)] } else { [(5, first)] }
}

test "recoloring a microbe keeps its beacon, and erasing it removes that for good" {
  var tank = line_tank()
  cell = cell_at(tank, 10.0, 20.0)
  tank.set_beacons(Map.of_pairs([(cell, Timing {})]))
  tank.paint(cell, :coral)
  expect lit_steps(edit tank, cell, 50) == [48]
  tank.paint(cell, none)
  tank.paint(cell, :coral)
  expect lit_steps(edit tank, cell, 50).is_empty()
}

fn first_cells(count: Int) -> List<Int> { List.filled_by(count, cell => cell) }

test "the tank holds 64 beacons, and one that's tapped twice or is already there counts once" {
  sixty = placed(Beacons(), first_cells(60)) else panic("there's room")
  expect placed(sixty, first_cells(64) + [63])?.size == 64
  expect placed(sixty, first_cells(65)) is none
}
