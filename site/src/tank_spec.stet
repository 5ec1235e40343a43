// The words that the claims about a tank are written in. None of this runs. Some of it looks like
// the code in tank.stet, and has to stay apart from that, or one slip would change both.
import ./tank { Cell, Tank }

// ---- Rests ----

// A flash's rest is never shortened, and no cell flashes again until it's over.
pub spec fn serves_flash_rests(before: Tank, after: Tank) -> Bool {
  after.cells.size == before.cells.size and every i in 0..before.cells.size {
    (was, is_now) = (before.cells[i], after.cells[i])
    is_now.flash_rest_ends_at >= was.flash_rest_ends_at
      and if is_now.flashed_at != was.flashed_at {
        is_now.flashed_at >= was.flash_rest_ends_at
          and is_now.flashed_at - was.flashed_at > after.rest
      }
  }
}

// No rest of either kind is shortened, and no cell flashes until they're all over.
pub spec fn serves_all_rests(before: Tank, after: Tank) -> Bool {
  after.cells.size == before.cells.size and every i in 0..before.cells.size {
    (was, is_now) = (before.cells[i], after.cells[i])
    is_now.all_rests_end_at >= was.all_rests_end_at
      and if is_now.flashed_at != was.flashed_at {
        is_now.flashed_at >= was.all_rests_end_at
          and is_now.flashed_at - was.flashed_at > after.rest
      }
  }
}

// No cell is given longer to wait than if it had just flashed.
pub spec fn holds_no_longer_than_a_flash(before: Tank, after: Tank) -> Bool {
  after.cells.size == before.cells.size and every i in 0..before.cells.size {
    after.cells[i].all_rests_end_at
      <= max(before.cells[i].all_rests_end_at, after.now + after.rest + 1)
  }
}

// Unlike `Tank.can_flash`, this doesn't ask whether there's a microbe in the cell.
spec fn has_no_rest_left(tank: Tank, cell: Int) -> Bool {
  require 0 <= cell < tank.cells.size

  tank.cells[cell].all_rests_end_at <= tank.now
    and tank.now - tank.cells[cell].flashed_at > tank.rest
}

// A newcomer's rests end two steps before those of the last of the dark microbes that it touches,
// or when its place's own do, whichever is later.
pub spec fn falls_in_with_neighbors(before: Tank, cell: Int, rests_end_at: Int) -> Bool {
  require 0 <= cell < before.cells.size

  (own, neighbors) = (before.cells[cell].all_rests_end_at, before.mesh.neighbors[cell])
  is_late_enough = rests_end_at >= own and every other in neighbors {
    if is_dark_microbe(before, other) { rests_end_at >= before.cells[other].all_rests_end_at - 2 }
  }

  is_no_later = rests_end_at == own or any other in neighbors {
    is_dark_microbe(before, other) and rests_end_at == before.cells[other].all_rests_end_at - 2
  }

  is_late_enough and is_no_later
}

spec fn is_dark_microbe(tank: Tank, cell: Int) -> Bool {
  require 0 <= cell < tank.cells.size

  tank.cells[cell].species is not none
    and (not tank.cells[cell].has_flashed or tank.cells[cell].flashed_at < tank.now)
}

// ---- Light ----

// Light goes to each rested microbe that touches a lit one, and nowhere else.
pub spec fn catches_light(tank: Tank, cell: Int) -> Bool {
  require 0 <= cell < tank.cells.size

  tank.cells[cell].species is not none
    and tank.cells[cell].all_rests_end_at <= tank.now
    and any other in tank.mesh.neighbors[cell] {
      tank.cells[other].species is not none
        and tank.cells[other].has_flashed
        and tank.cells[other].flashed_at == tank.now
    }
}

// All that `Tank.step` does.
pub spec fn took_one_step(before: Tank, after: Tank) -> Bool {
  after.now == before.now + 1
    and after.top == before.top
    and after.rest == before.rest
    and after.beacons == before.beacons
    and after.mesh.neighbors == before.mesh.neighbors
    and every i in 0..after.cells.size {
      after.cells[i]
        == if catches_light(before, i) {
          Cell {
            ..before.cells[i],
            flashed_at: after.now,
            flash_rest_ends_at: after.now + after.rest + 1,
            all_rests_end_at: after.now + after.rest + 1,
            has_flashed: true,
          }
        } else {
          before.cells[i]
        }
    }
}

// A beacon flashes on its beat, if it and every microbe that it touches are rested.
pub spec fn keeps_beat(tank: Tank, cell: Int) -> Bool {
  require 0 <= cell < tank.cells.size

  tank.beacons.get(cell) is some(timing)
    and tank.now >= tank.top
    and (tank.now - tank.top) % timing.beat == timing.delay
    and has_no_rest_left(tank, cell)
    and every other in tank.mesh.neighbors[cell] {
      tank.cells[other].species is none or has_no_rest_left(tank, other)
    }
}

// All that `Tank.flash_beacons` does.
pub spec fn flashed_due_beacons(before: Tank, after: Tank) -> Bool {
  after.now == before.now
    and after.top == before.top
    and after.rest == before.rest
    and after.beacons == before.beacons
    and after.mesh.neighbors == before.mesh.neighbors
    and every i in 0..after.cells.size {
      after.cells[i]
        == if keeps_beat(before, i) {
          Cell {
            ..before.cells[i],
            flashed_at: after.now,
            flash_rest_ends_at: after.now + after.rest + 1,
            all_rests_end_at: after.now + after.rest + 1,
            has_flashed: true,
          }
        } else {
          before.cells[i]
        }
    }
}

// ---- What's left alone ----

// Whether the only cells to have flashed or become lit since `before` are among `sources`.
pub spec fn flashed_only(before: Tank, after: Tank, sources: [Int]) -> Bool {
  after.now == before.now and every i in 0..before.cells.size {
    is_no_brighter = after.cells[i].flashed_at == before.cells[i].flashed_at
      and if after.is_lit(i) { before.is_lit(i) }
    is_no_brighter or (sources.has(i) and before.is_painted(i))
  }
}

pub spec fn keeps_drawing(before: Tank, after: Tank) -> Bool {
  after.cells.size == before.cells.size
    and every i in 0..before.cells.size { after.cells[i].species == before.cells[i].species }
}

// Whether every cell but these is just as it was.
pub spec fn changed_only(before: Tank, after: Tank, cells: [Int]) -> Bool {
  after.cells.size == before.cells.size
    and every i in 0..before.cells.size { cells.has(i) or after.cells[i] == before.cells[i] }
}
