import ./brush { Brush }
import ./sketch { at, circle, empty_tank, is_dark, line, period_of, run }
import ./survey { Survey }

// With no outlets, the gate runs up to the side of the tank.
fn gate_at(tank: Tank, origin: Point) -> Gate {
  is_outlet = List.filled(tank.cells.size, false)
  Gate(tank, origin, Outlets { is_outlet })
}

fn gate_in(tank: Tank) -> Gate { gate_at(tank, at(30.0, 20.0)) }

test "a seed goes one way, and comes round in as many steps as its ring has cells" {
  brush = each(Brush.thread, Brush.ribbon)
  radius = each(5.0, 9.0, 16.0)
  var tank = empty_tank()
  circle(edit tank, brush, at(30.0, 20.0), radius)
  gate = gate_in(tank)
  ring = gate.shortest_ring(tank) else panic("a circle is a loop")
  expect tank.plant(gate.seed(tank, ring))
  for step in 0..3 * ring.size {
    expect ring.filter(cell => tank.is_lit(cell)) == [ring[step % ring.size]]
    tank.step()
  }

  expect period_of(edit tank, ring[3]) == ring.size
}

// At one kink in the thread, the cut from the nearest water comes out through another link.
test "a gate can be put before nearly any cell of a ring, and send the pulse either way" {
  (brush, kinks) = each((Brush.thread, 1), (:ribbon, 0))
  var dark = empty_tank()
  circle(edit dark, brush, at(30.0, 20.0), 7.0)
  [site] = Survey.of(dark).loops else panic("a circle is one loop")
  is_outlet = dark.cells.map(cell => cell.species is none)
  beyond = Outlets { is_outlet }.beyond(site.hole)
  for cells in [site.seed.ring, site.seed.ring.reversed()] {
    var gates = 0
    for start in 0..cells.size {
      ring = cells[start..] + cells[..start]
      gate = Gate.before(dark, ring, site.hole, beyond) else continue
      gates += 1
      var tank = copy dark
      expect tank.plant(gate.seed(tank, ring))

      // A slanting front may get a cell ahead as it sets out, so it's judged from the second lap.
      run(edit tank, ring.size)
      lead = ring.find_where(cell => tank.is_lit(cell)) else panic("it's circling")
      expect lead <= 1
      for step in 0..2 * ring.size {
        expect ring.filter(cell => tank.is_lit(cell)) == [ring[(lead + step) % ring.size]]
        tank.step()
      }
    }

    expect gates == cells.size - kinks
  }
}

test "there's no ring round a circle with a gap in it" {
  var tank = empty_tank()
  circle(edit tank, :ribbon, at(30.0, 20.0), 12.0)
  line(edit tank, :eraser, at(30.0, 20.0), at(30.0, 40.0))
  expect gate_in(tank).shortest_ring(tank) is none
}

test "a ring has to be longer than a cell's recovery, if only by a step" {
  spare = each(0, 1)
  var tank = empty_tank()
  circle(edit tank, :thread, at(30.0, 20.0), 4.0)
  gate = gate_in(tank)
  ring = gate.shortest_ring(tank) else panic("a circle is a loop")
  tank.set_rest(ring.size - 1 - spare)
  expect tank.plant(gate.seed(tank, ring)) == (spare == 1)
  run(edit tank, 200)
  expect is_dark(tank) == (spare == 0)
}

test "a seed isn't planted on a ring that has since been cut" {
  var tank = empty_tank()
  circle(edit tank, :thread, at(30.0, 20.0), 12.0)
  gate = gate_in(tank)
  seed = gate.seed(tank, gate.shortest_ring(tank) else [])
  line(edit tank, :eraser, at(30.0, 20.0), at(30.0, 40.0))
  expect not tank.plant(seed) and is_dark(tank)
}

// At a rest of 30, the loop in the middle is long enough, and the one in the corner isn't.
fn long_and_short() -> (Tank, Seed, List<Int>) {
  var tank = empty_tank(rest: 30)
  circle(edit tank, :thread, at(30.0, 20.0), 14.0)
  circle(edit tank, :thread, at(6.0, 6.0), 3.5)
  gate = gate_in(tank)
  seed = gate.seed(tank, gate.shortest_ring(tank) else [])
  short_gate = gate_at(tank, at(6.0, 6.0))
  short = short_gate.shortest_ring(tank) else panic("a circle is a loop")
  (tank, seed, short)
}

test "a long loop's pulse can't vouch for a front on a short loop, even one that it's joined to" {
  var (tank, seed, short) = long_and_short()
  expect tank.plant(seed)
  if each(false, true) { line(edit tank, :thread, at(8.0, 8.0), at(20.0, 14.0)) }
  expect not tank.plant(Seed { ring: seed.ring, front: [short[0]], wake: [] })
  expect not tank.plant(Seed { ring: seed.ring, front: [seed.ring[0], short[0]], wake: [] })
  expect tank.can_flash(short[0])
}

test "a good seed is refused once its front or its wake reaches across a gap" {
  var (tank, seed, short) = long_and_short()
  expect not tank.plant(Seed { ..seed, front: seed.front + [short[0]] })
  expect not tank.plant(Seed { ..seed, wake: [seed.wake[0] + [short[0]]] + seed.wake[1..] })
  expect tank.plant(seed)
}

test "a ring can't go round its loop twice" {
  var (tank, seed, _) = long_and_short()
  expect not tank.plant(Seed { ..seed, ring: seed.ring + seed.ring })
}
