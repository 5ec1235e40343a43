// A seed is a ready-made pulse for a ring.
import ./medium { Medium }
import ./ring
import ./tank { Rest }

// Its `front` flashes, and its `wake` rests as if the front had just gone by, so that the light has
// only one way to go. The wake is in layers, the nearest first.
pub data Seed { ring: List<Int>, front: List<Int>, wake: List<List<Int>> }

// The cells that it lights or holds back.
pub fn Seed.cells(self) -> List<Int> { @front + @wake.flat_map(layer => layer) }

// How many steps a layer of the wake is held back for.
pub fn wake_steps(rest: Rest, depth: Int) -> Int { rest - depth }

// A ring gets no second pulse. And a seed that landed on another wave would tear it, so everything
// near it has to be rested.
pub fn Seed.has_room_in(self, medium: any Medium) -> Bool {
  ring.is_vacant(medium, @ring)
    and are_calm(medium, @front)
    and @wake.all(layer => are_calm(medium, layer))
}

fn are_calm(medium: any Medium, cells: [Int]) -> Bool { cells.all(cell => medium.is_calm(cell)) }
