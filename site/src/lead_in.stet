// A new show may cut no rest short, and yet has to play as it would in a rested tank. So it waits
// in the dark for any microbe that it would come to too soon. This file says how soon that is,
// and proves that the beacons' show is then the same.
import ./tank { Tank, longest_rest }
import ./tank_spec { flashed_due_beacons, keeps_drawing, took_one_step }

// Every microbe is rested within this many steps, so there's no need to look further.
const horizon = longest_rest + 1

// The first count at which the show can need each cell to be rested. `seeded` has the cells that
// the keeper may use in the first step.
pub fn first_needs(tank: Tank, seeded: [Int]) -> List<Size> {
  claim result.size == tank.cells.size and are_early_enough(tank, result)

  var needs: List<Size> = List.filled(tank.cells.size, horizon)
  for cell in seeded { need_around(edit needs, tank, cell, 1) }
  for cell, timing in tank.beacons {
    invariant every it in needs { it <= horizon }

    need_around(edit needs, tank, cell, timing.delay)
  }

  // Light goes on from there by one microbe in each step.
  for count in 0..horizon {
    invariant every it in needs { it <= horizon }
    invariant every it, its in tank.beacons { is_needed_by(tank, needs, it, its.delay) }

    for cell in 0..needs.size {
      invariant every it in 0..needs.size {
        if (needs[it] < count or (needs[it] == count and it < cell)) and tank.is_painted(it) {
          is_needed_by(tank, needs, it, needs[it] + 1)
        }
      }

      if needs[cell] == count and tank.is_painted(cell) {
        need_around(edit needs, tank, cell, count + 1)
      }
    }
  }

  needs
}

fn need_around(edit needs: List<Size>, tank: Tank, cell: Int, count: Size) {
  claim needs.size == (old needs).size and every i in 0..needs.size {
    is_near = i == cell or tank.mesh.neighbors[cell].has(i)
    needs[i] == if is_near { min((old needs)[i], count) } else { (old needs)[i] }
  }

  needs[cell] = min(needs[cell], count)
  for other in tank.mesh.neighbors[cell] { needs[other] = min(needs[other], count) }
}

// Whether they allow for each beacon's first beat, and for light that goes on from any microbe.
pub spec fn are_early_enough(tank: Tank, needs: [Size]) -> Bool {
  require needs.size == tank.cells.size

  (every cell, timing in tank.beacons { is_needed_by(tank, needs, cell, timing.delay) })
    and every cell in 0..needs.size {
      if tank.is_painted(cell) { is_needed_by(tank, needs, cell, needs[cell] + 1) }
    }
}

spec fn is_needed_by(tank: Tank, needs: [Size], cell: Int, count: Int) -> Bool {
  require needs.size == tank.cells.size and 0 <= cell < needs.size

  needs[cell] <= count and every other in tank.mesh.neighbors[cell] { needs[other] <= count }
}

// Whether a tank is dark, and each microbe will be rested when it's needed, as `start_from_top`
// leaves it.
pub spec fn is_poised(tank: Tank, needs: [Size]) -> Bool {
  needs.size == tank.cells.size and are_early_enough(tank, needs) and every i in 0..needs.size {
    if tank.is_painted(i) {
      not tank.is_lit(i) and tank.cells[i].all_rests_end_at <= tank.top + needs[i]
    }
  }
}

// Nothing flashes before count 0, so the tank is still poised when that comes.
pub proof fn waits_in_the_dark(before: Tank, after: Tank, needs: [Size]) {
  require is_poised(before, needs) and before.now < before.top
  require took_one_step(before, after) or flashed_due_beacons(before, after)
  claim is_poised(after, needs)
}

spec fn are_set_alike(one: Tank, other: Tank) -> Bool {
  keeps_drawing(one, other)
    and one.mesh.neighbors == other.mesh.neighbors
    and one.beacons == other.beacons
    and one.rest == other.rest
    and one.now - one.top == other.now - other.top
}

// Whether two tanks have the same light at the same count, and differ only in rests that will be
// over before they're needed.
pub spec fn are_in_step(one: Tank, other: Tank, needs: [Size]) -> Bool {
  are_set_alike(one, other)
    and needs.size == one.cells.size
    and are_early_enough(one, needs)
    and every i in 0..needs.size {
      (end, other_end) =
        (one.cells[i].all_rests_end_at - one.top, other.cells[i].all_rests_end_at - other.top)
      if one.is_painted(i) {
        one.is_lit(i) == other.is_lit(i)
          and (end == other_end or max(end, other_end) <= needs[i])
          and if one.is_lit(i) { is_needed_by(one, needs, i, one.now - one.top) }
      }
    }
}

// At count 0, a poised tank is in step with one in which nothing has ever happened.
pub proof fn starts_in_step(tank: Tank, rested: Tank, needs: [Size]) {
  require is_poised(tank, needs) and tank.now == tank.top and are_set_alike(tank, rested)
  require every cell in rested.cells { cell.all_rests_end_at <= rested.now }
  claim are_in_step(tank, rested, needs)
}

// They stay so through every step and every beat, and so they play the same show.
pub proof fn stays_in_step(before: (Tank, Tank), after: (Tank, Tank), needs: [Size]) {
  require are_in_step(before.0, before.1, needs)
  require (took_one_step(before.0, after.0) and took_one_step(before.1, after.1))
    or (flashed_due_beacons(before.0, after.0) and flashed_due_beacons(before.1, after.1))
  claim are_in_step(after.0, after.1, needs)
}
