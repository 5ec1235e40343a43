// A ring is a list of cells that leads round a loop, so that the last touches the first. This file
// counts the pulses that are trapped on a ring, and proves that they can never get out.
import ./medium { Medium }
import ./tank { Tank }
import ./tank_spec { flashed_due_beacons, keeps_beat, took_one_step }

fn next_on(ring: [Int], index: Int) -> Int {
  ring[if index + 1 < ring.size { index + 1 } else { 0 }]
}

// Whether it's an unbroken chain of microbes that comes back to its start.
fn is_unbroken(tank: Tank, ring: [Int]) -> Bool {
  claim result == are_linked(tank, ring)

  for index, cell in ring {
    if not 0 <= cell < tank.cells.size or not tank.is_painted(cell) { return false }
    next = next_on(ring, index)
    if not 0 <= next < tank.cells.size or not tank.mesh.neighbors[next].has(cell) { return false }
  }

  true
}

pub spec fn are_linked(tank: Tank, ring: [Int]) -> Bool {
  (every cell in ring { 0 <= cell < tank.cells.size and tank.is_painted(cell) })
    and every index in 0..ring.size { tank.mesh.neighbors[next_on(ring, index)].has(ring[index]) }
}

pub fn is_simple(ring: [Int]) -> Bool {
  claim result == has_no_repeats(ring)

  var seen = Set<Int>()
  for index, cell in ring {
    invariant every it in seen {
      any earlier in 0..index { ring[earlier] == it }
    }

    if seen.has(cell) { return false }
    seen.add(cell)
  }

  true
}

pub spec fn has_no_repeats(ring: [Int]) -> Bool {
  every later in 0..ring.size {
    every earlier in 0..later { ring[earlier] != ring[later] }
  }
}

// Counts the wave fronts that are going the ring's own way, less the things that will stop one:
// fronts that are coming the other way, and cells that are much less rested than the one before.
pub fn count_pulses(medium: any Medium, ring: [Int]) -> Int {
  var pulses = 0
  for index, cell in ring { pulses += pulses_between(medium, cell, next_on(ring, index)) }

  pulses
}

// The count in a real tank, which the proofs below are about.
pub fn pulses_on(tank: Tank, ring: [Int]) -> Int {
  claim if are_linked(tank, ring) { result == pulses_on_first(tank, ring, ring.size) }

  count_pulses(tank, ring)
}

pub fn has_pulse_either_way(medium: any Medium, ring: [Int]) -> Bool {
  count_pulses(medium, ring) > 0 or count_pulses(medium, ring.reversed()) > 0
}

// Whether it's certain that no pulse is circling. For a few steps after a stroke has disturbed a
// wave, the count may fall short, and then neither this nor `has_pulse_either_way` is true.
pub fn is_vacant(medium: any Medium, ring: [Int]) -> Bool {
  count_pulses(medium, ring) == 0 and count_pulses(medium, ring.reversed()) == 0
}

fn pulses_between(medium: any Medium, behind: Int, ahead: Int) -> Int {
  if medium.is_lit(behind) and medium.can_flash(ahead) { return 1 }
  if medium.steps_left(ahead) - medium.steps_left(behind) >= 2 { -1 } else { 0 }
}

pub spec fn pulses_on_first(tank: Tank, ring: [Int], links: Int) -> Int {
  require are_linked(tank, ring) and 0 <= links <= ring.size

  if links == 0 { return 0 }
  pulses_on_first(tank, ring, links - 1)
    + pulses_between(tank, ring[links - 1], next_on(ring, links - 1))
}

// The last condition holds at all times but for a moment after the count of rest has been lowered.
pub spec fn traps_a_pulse(tank: Tank, ring: [Int]) -> Bool {
  are_linked(tank, ring)
    and pulses_on_first(tank, ring, ring.size) > 0
    and every cell in ring { tank.steps_left(cell) <= tank.recovery() }
}

pub fn has_trapped_pulse(tank: Tank, ring: [Int]) -> Bool {
  claim result == traps_a_pulse(tank, ring)

  is_unbroken(tank, ring)
    and pulses_on(tank, ring) > 0
    and ring.all(cell => tank.steps_left(cell) <= tank.recovery())
}

// A trapped pulse is still trapped after a step, whatever other waves run into it. So there's light
// on its ring at every step, for ever.
pub proof fn circles_forever(before: Tank, after: Tank, ring: [Int]) {
  require traps_a_pulse(before, ring) and took_one_step(before, after)
  claim traps_a_pulse(after, ring)
  claim any cell in ring { after.is_lit(cell) }

  fronts_only_move(before, after, ring, ring.size)

  // Only a lit cell counts as a front, so a ring that has one has light.
  pulse_has_light(after, ring, ring.size)
}

// In a step, a front leaves one link only by entering the next. So a stretch of the ring can lose
// a pulse only at its ends, and the whole ring, whose ends are the same cell, can't lose one at
// all.
proof fn fronts_only_move(before: Tank, after: Tank, ring: [Int], links: Int) {
  require traps_a_pulse(before, ring) and took_one_step(before, after)
  require 1 <= links <= ring.size
  claim pulses_on_first(after, ring, links) + flashes(after, next_on(ring, links - 1))
    >= pulses_on_first(before, ring, links) + flashes(after, ring[0])

  if links > 1 { fronts_only_move(before, after, ring, links - 1) }
}

spec fn flashes(tank: Tank, cell: Int) -> Int {
  if tank.is_lit(cell) { 1 } else { 0 }
}

proof fn pulse_has_light(tank: Tank, ring: [Int], links: Int) {
  require are_linked(tank, ring) and 0 <= links <= ring.size
  claim if pulses_on_first(tank, ring, links) > 0 {
    any cell in ring { tank.is_lit(cell) }
  }

  if links > 0 { pulse_has_light(tank, ring, links - 1) }
}

// A tap just behind a wave can tear it, and leave a pulse circling. A beacon never can, and nor can
// it end one.
pub proof fn beacons_change_no_pulse(before: Tank, after: Tank, ring: [Int]) {
  require are_linked(before, ring) and flashed_due_beacons(before, after)
  claim traps_a_pulse(after, ring) == traps_a_pulse(before, ring)

  if ring.size > 0 { beacon_fronts_cancel(before, after, ring, ring.size) }
}

// A beacon's flash sends one front each way, so they cancel in any stretch that has both.
proof fn beacon_fronts_cancel(before: Tank, after: Tank, ring: [Int], links: Int) {
  require are_linked(before, ring) and flashed_due_beacons(before, after)
  require 1 <= links <= ring.size
  claim pulses_on_first(after, ring, links) + beats(before, next_on(ring, links - 1))
    == pulses_on_first(before, ring, links) + beats(before, ring[0])

  if links > 1 { beacon_fronts_cancel(before, after, ring, links - 1) }
}

spec fn beats(tank: Tank, cell: Int) -> Int {
  require 0 <= cell < tank.cells.size

  if keeps_beat(tank, cell) { 1 } else { 0 }
}
