// Foresees what some seeds would do if they were planted together in a rested tank. It only helps
// to choose them, since the tank still checks each one as it's planted.
import ./tank { Seed, Tank }

// A lit cell has the whole `recovery` left. No seed is taken that would end a pulse on a ring
// that's `spared`.
pub type Forecast { recovery: Int, steps_left: List<Int>, spared: List<List<Int>> }

pub fn Forecast.new(tank: Tank, take spared: List<List<Int>>) -> Forecast {
  Forecast { recovery: tank.recovery(), steps_left: List.filled(tank.cells.size, 0), spared }
}

pub fn Forecast.emptied(self) -> Forecast {
  Forecast { ..self, steps_left: List.filled(@steps_left.size, 0) }
}

pub fn Forecast.can_flash(self, cell: Int) -> Bool { @steps_left[cell] == 0 }

// This counts as `ring.pulses_on` does.
fn Forecast.pulses_on(self, ring: [Int]) -> Int {
  var pulses = 0, behind = @steps_left[ring[ring.size - 1]]
  for cell in ring {
    ahead = @steps_left[cell]
    if behind == @recovery and ahead == 0 { pulses += 1 }
    if ahead - behind >= 2 { pulses -= 1 }
    behind = ahead
  }

  pulses
}

pub fn Forecast.has_pulse(self, ring: [Int]) -> Bool {
  @pulses_on(ring) > 0 or @pulses_on(ring.reversed()) > 0
}

// Whether the keeper would find room for this seed between the others.
pub fn Forecast.has_room(self, tank: Tank, seed: Seed) -> Bool {
  @pulses_on(seed.ring) == 0
    and @pulses_on(seed.ring.reversed()) == 0
    and seed.cells().all(cell => @is_calm(tank, cell))
}

fn Forecast.is_calm(self, tank: Tank, cell: Int) -> Bool {
  @can_flash(cell) and tank.mesh.neighbors[cell].all(other => @can_flash(other))
}

// Returns false, and does nothing, unless the seed would start a pulse and end none that's spared.
pub fn Forecast.plant(edit self, seed: Seed) -> Bool {
  if not @can_flash(seed.ring[0]) or @pulses_on(seed.ring) > 0 { return false }
  var trial = Forecast { recovery: @recovery, steps_left: copy @steps_left, spared: [] }
  for depth, layer in seed.wake {
    for cell in layer {
      trial.steps_left[cell] = max(trial.steps_left[cell], @recovery - 1 - depth)
    }
  }

  for cell in seed.front {
    if trial.can_flash(cell) { trial.steps_left[cell] = @recovery }
  }

  if trial.pulses_on(seed.ring) <= 0 or not trial.keeps_pulses_of(self) { return false }
  @steps_left = trial.steps_left
  true
}

// Whether each ring that's spared there, and has a pulse, has one here.
pub fn Forecast.keeps_pulses_of(self, earlier: Forecast) -> Bool {
  earlier.spared.all(ring => @has_pulse(ring) or not earlier.has_pulse(ring))
}
