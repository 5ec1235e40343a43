// A colony is a group of microbes that hang together. This file says what a gap is, and proves that
// light never crosses one.
import ./point { Point }
import ./tank { Tank }
import ./tank_spec { took_one_step }

// Whether there's a gap all round these cells, so that no microbe among them touches one outside.
pub spec fn is_cut_off(tank: Tank, region: Set<Int>) -> Bool {
  every cell in 0..tank.cells.size {
    every other in tank.mesh.neighbors[cell] {
      if tank.cells[cell].species is not none and tank.cells[other].species is not none {
        region.has(cell) == region.has(other)
      }
    }
  }
}

// Whether there's no gap between two cells.
pub spec fn are_joined(tank: Tank, one: Int, other: Int) -> Bool {
  every region: Set<Int> {
    if is_cut_off(tank, region) { region.has(one) == region.has(other) }
  }
}

pub spec fn is_dark(tank: Tank, region: Set<Int>) -> Bool {
  every cell in 0..tank.cells.size {
    if region.has(cell) { not tank.is_lit(cell) }
  }
}

// What's dark and cut off is still so after a step, and so for ever, whatever shines round it.
pub proof fn stays_dark(before: Tank, after: Tank, region: Set<Int>) {
  require is_cut_off(before, region) and is_dark(before, region) and took_one_step(before, after)
  claim is_cut_off(after, region) and is_dark(after, region)
}

// Whether microbes lead from one place to another without going `radius` from the second.
pub fn meet_within(tank: Tank, from: Point, to: Point, radius: F64) -> Bool {
  (some(first), some(last)) = (tank.mesh.cell_at(from), tank.mesh.cell_at(to)) else return false
  var is_path = List.filled(tank.cells.size, false)
  for cell in tank.mesh.within(to, radius) { is_path[cell] = tank.is_painted(cell) }
  tank.mesh.groups(is_path).any(group => group.has(first) and group.has(last))
}

// Every microbe that's in a colony with one of these.
pub fn around(tank: Tank, cells: [Int]) -> Set<Int> {
  require cells.all(cell => 0 <= cell < tank.cells.size and tank.is_painted(cell))
  claim every member in result { 0 <= member < tank.cells.size }
  claim every member in 0..tank.cells.size {
    result.has(member) == any cell in cells { are_joined(tank, cell, member) }
  }

  var reached = Set.of(cells), queue = cells.map(cell => cell), next = 0
  while next < queue.size {
    invariant 0 <= next <= queue.size and every cell in cells { reached.has(cell) }
    invariant (every it in reached { queue.has(it) }) and every it in queue { reached.has(it) }
    invariant every it in queue { is_in_colonies(tank, cells, it) }
    invariant every done in 0..next {
      every other in tank.mesh.neighbors[queue[done]] {
        if tank.is_painted(other) { reached.has(other) }
      }
    }

    for other in tank.mesh.neighbors[queue[next]] {
      if reached.has(other) or not tank.is_painted(other) { continue }
      reached.add(other)
      queue.push(other)
    }

    next += 1
  }

  prove is_cut_off(tank, reached)
  reached
}

spec fn is_in_colonies(tank: Tank, cells: [Int], member: Int) -> Bool {
  0 <= member < tank.cells.size
    and tank.is_painted(member)
    and any cell in cells { are_joined(tank, cell, member) }
}

pub fn joins_all(tank: Tank, start: Int, cells: [Int]) -> Bool {
  claim if result {
    every cell in cells { are_joined(tank, start, cell) }
  }

  reached = reach(tank, start, cells)
  cells.all(cell => reached.has(cell))
}

// Searches outward from a microbe through its colony, and returns the cells that it came to. It
// stops once it has all the `goals`.
pub fn reach(tank: Tank, start: Int, goals: [Int]) -> Set<Int> {
  require 0 <= start < tank.cells.size and tank.is_painted(start)
  claim every cell in result { are_joined(tank, start, cell) }

  var reached = Set.of([start]), queue: List<Int> = [start], next = 0
  for goal in goals {
    invariant are_in_colony(tank, start, queue) and every cell in reached { queue.has(cell) }

    // A seed's cells mostly touch the ones before them, which saves searching all of a broad patch.
    if tank.is_painted(goal) and tank.mesh.neighbors[goal].any(other => reached.has(other)) {
      reached.add(goal)
      queue.push(goal)
    }

    while next < queue.size and not reached.has(goal) {
      for other in tank.mesh.neighbors[queue[next]] {
        if reached.has(other) or not tank.is_painted(other) { continue }
        reached.add(other)
        queue.push(other)
      }

      next += 1
    }
  }

  reached
}

spec fn are_in_colony(tank: Tank, start: Int, cells: [Int]) -> Bool {
  every cell in cells {
    0 <= cell < tank.cells.size and tank.is_painted(cell) and are_joined(tank, start, cell)
  }
}
