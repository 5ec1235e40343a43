// The living tank, and the clock that drives it.
import ./keeper { Keeper }
import ./mesh { Mesh }
import ./scenes { Scene }
import ./species { Drawing }
import ./tank { Tank }

pub var tank = Tank(Frozen.of(Mesh.full_size()), 8)
pub var keeper = Keeper()

// This goes up whenever a cell is painted or erased.
pub var edition = 0

// How far the clock has gone toward the next step, from 0 to 1.
pub var moment = 0.0

const steps_a_second = 24

task open { load(Scene.jellyfish.drawing(@tank.mesh.value)) }

pub fn load(drawing: Drawing) {
  for cell, species in drawing { @tank.paint(cell, species) }
  @edition += 1
  @keeper.look_again(@tank)
}

pub fn advance(seconds: F64) {
  @moment += seconds * F64(steps_a_second)
  while @moment >= 1.0 {
    @moment -= 1.0
    @tank.step()
    @keeper.tend(edit @tank)
  }
}
