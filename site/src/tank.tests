import ./beacon { Timing }
import ./point { Point }

// A small tank, with microbes wherever `is_inside` says.
fn tank_of(is_inside: fn(Point) -> Bool) -> Tank {
  var tank = Tank(Frozen.of(Mesh(40.0, 20.0)), 6)
  for cell in 0..tank.cells.size {
    if is_inside(tank.mesh.point(cell)) { tank.paint(cell, :lagoon) }
  }

  tank
}

fn Tank.at(self, x: F64, y: F64) -> Int {
  @mesh.cell_at(Point { x, y }) else panic("it's in the tank")
}

// Runs for 100 steps, and returns how many times each cell was lit.
fn count_flashes(edit tank: Tank) -> List<Int> {
  var counts = List.filled(tank.cells.size, 0)
  for _ in 0..100 {
    for cell in 0..counts.size {
      if tank.is_lit(cell) { counts[cell] += 1 }
    }

    tank.step()
  }

  counts
}

fn is_on_bar(point: Point) -> Bool { 8.0 < point.y < 12.0 }

test "a pulse splits at a fork, and lights every branch once" {
  var tank = tank_of(point => is_on_bar(point) or 18.0 < point.x < 22.0)
  tank.spark(tank.at(1.0, 10.0))
  for cell, count in count_flashes(edit tank) {
    expect count == if tank.is_painted(cell) { 1 } else { 0 }
  }
}

test "two waves cancel where they meet" {
  var tank = tank_of(is_on_bar)
  tank.spark(tank.at(1.0, 10.0))
  tank.spark(tank.at(39.0, 10.0))
  expect count_flashes(edit tank).max() == 1
}

test "light stops at a gap" {
  var tank = tank_of(point => is_on_bar(point) and not 19.0 < point.x < 21.5)
  tank.spark(tank.at(1.0, 10.0))
  for cell, count in count_flashes(edit tank) {
    expect (count > 0) == (tank.is_painted(cell) and tank.mesh.point(cell).x < 20.0)
  }
}

test "a microbe that's sparked at every step flashes once, rests for six, and flashes again" {
  var tank = tank_of(is_on_bar), seen = ""
  cell = tank.at(20.0, 10.0)
  for _ in 0..15 {
    tank.spark(cell)
    seen.add(if tank.is_lit(cell) { "*" } else { "." })
    tank.step()
  }

  expect seen == "*......*......*"
}

test "a hush puts out a wave" {
  var tank = tank_of(is_on_bar)
  tank.spark(tank.at(1.0, 10.0))
  tank.hush(List.filled_by(tank.cells.size, cell => cell))
  expect count_flashes(edit tank).sum() == 1
}

test "a hush lasts as long as a flash and its rest, however often it's repeated" {
  var tank = tank_of(is_on_bar), seen = ""
  cell = tank.at(20.0, 10.0)
  for _ in 0..each(1, 3) { tank.hush([cell, cell]) }
  for _ in 0..8 {
    tank.spark(cell)
    seen.add(if tank.is_lit(cell) { "*" } else { "." })
    tank.step()
  }

  expect seen == ".......*"
}

test "a microbe that's painted where a lit one was erased is dark, and lights nothing" {
  var tank = tank_of(is_on_bar)
  cell = tank.at(20.0, 10.0)
  tank.spark(cell)
  tank.paint(cell, none)
  tank.paint(cell, :coral)
  expect count_flashes(edit tank).sum() == 0
}

// How long a microbe has to wait if it's painted this many steps after its only neighbor flashed.
fn newcomer_wait(steps: Int) -> Int {
  var tank = tank_of(_ => false)
  elder = tank.at(20.0, 10.0)
  newcomer = tank.mesh.neighbors[elder][0]
  tank.paint(elder, :lagoon)
  tank.spark(elder)
  for _ in 0..steps { tank.step() }
  tank.paint(newcomer, :coral)
  tank.steps_left(newcomer)
}

test newcomer_wait {
  0 => 0
  1 => 4
  4 => 1
  5 => 0
}

type Meddling =
  | step
  | spark(u8)
  | paint(u8)
  | erase(u8)
  | hush(u8)
  | set_rest(Rest)
  | beacon_now(u8)
  | start_from_top

// This keeps its own count of the dark steps that each cell owes.
test "nothing makes a cell flash before its rest is over" (meddlings: List<Meddling>) {
  var tank = Tank(Frozen.of(Mesh(4.0, 3.0)), 4)
  size = tank.cells.size
  for cell in 0..size { tank.paint(cell, :moss) }
  var lit_at = List.filled(size, -100), owed = List.filled(size, 0)
  for meddling in meddlings {
    match meddling {
      :step => tank.step()
      :spark(n) => tank.spark(Int(n) % size)
      :paint(n) => tank.paint(Int(n) % size, :coral)
      :erase(n) => tank.paint(Int(n) % size, none)
      :hush(n) => tank.hush([Int(n) % size])
      :set_rest(rest) => tank.set_rest(rest)
      :beacon_now(n) => if tank.is_painted(Int(n) % size) {
        timing = Timing { beat: 6, delay: tank.count().floor_mod(6) }
        tank.set_beacons(Map.of_pairs([(Int(n) % size, timing)]))
        _ = tank.flash_beacons()
      }
      // This asks for no wait at all, so only the tank's own rules hold the cells back.
      :start_from_top => tank.start_from_top(List.filled(size, 100))
    }

    for cell in 0..size {
      if not tank.is_lit(cell) or lit_at[cell] == tank.now { continue }
      expect tank.now - lit_at[cell] - 1 >= max(owed[cell], tank.rest)
      lit_at[cell] = tank.now
      owed[cell] = tank.rest
    }
  }
}
