// Foresees what some seeds would do if they were planted together in a rested tank. It only helps
// to choose them, since the tank still checks each one as it's planted.
import ./medium { Medium }
import ./mesh { Mesh }
import ./ring
import ./seed { Seed, wake_steps }
import ./tank { Rest, Tank }

// `waits` has the steps of rest that each cell has left. No seed is taken that would end a pulse on
// a ring that's `spared`.
pub type Forecast { mesh: Frozen<Mesh>, rest: Rest, waits: List<Int>, spared: List<List<Int>> }

// Seeds lie only on microbes, so there's no need to know which cells are water.
pub Forecast is Medium {
  fn is_lit(self, cell: Int) -> Bool { @waits[cell] == @rest + 1 }
  fn can_flash(self, cell: Int) -> Bool { @waits[cell] == 0 }
  fn steps_left(self, cell: Int) -> Int { @waits[cell] }

  fn is_calm(self, cell: Int) -> Bool {
    @can_flash(cell) and @mesh.neighbors[cell].all(other => @can_flash(other))
  }
}

pub fn Forecast.new(tank: Tank, take spared: List<List<Int>>) -> Forecast {
  Forecast { mesh: tank.mesh, rest: tank.rest, waits: List.filled(tank.cells.size, 0), spared }
}

pub fn Forecast.emptied(self) -> Forecast {
  Forecast { ..self, waits: List.filled(@waits.size, 0) }
}

pub fn Forecast.has_pulse(self, cells: [Int]) -> Bool { ring.has_pulse_either_way(self, cells) }

// Returns false, and does nothing, unless the seed would start a pulse and end none that's spared.
//
// This lays a seed as `Tank.plant` does, and opening.tests checks that they agree. There are two
// because an opening may try a seed at every cell of a ring. For each, the tank would copy all that
// it knows of every cell, and search the colony for the sake of its proofs.
pub fn Forecast.plant(edit self, seed: Seed) -> Bool {
  if not @can_flash(seed.ring[0]) or ring.count_pulses(self, seed.ring) > 0 { return false }
  var trial = Forecast { mesh: @mesh, rest: @rest, waits: copy @waits, spared: [] }
  for depth, layer in seed.wake {
    for cell in layer {
      trial.waits[cell] = max(trial.waits[cell], wake_steps(@rest, depth))
    }
  }

  for cell in seed.front {
    if trial.can_flash(cell) { trial.waits[cell] = @rest + 1 }
  }

  if ring.count_pulses(trial, seed.ring) <= 0 or not trial.keeps_pulses_of(self) { return false }
  @waits = trial.waits
  true
}

// Whether each ring that's spared there, and has a pulse, has one here.
pub fn Forecast.keeps_pulses_of(self, earlier: Forecast) -> Bool {
  earlier.spared.all(cells => not earlier.has_pulse(cells) or @has_pulse(cells))
}
