// A new show may cut no rest short, and yet has to play as it would in a rested tank. So it waits
// in the dark for any microbe that it would come to too soon. This file says how soon that is.
import ./tank { Tank, longest_rest }

// Every microbe is ready within this many steps, so there's no need to look further.
const horizon = longest_rest + 1

// The first count at which the show can need each cell to be rested. `seeded` has the cells that
// the keeper may use in the first step.
pub fn first_needs(tank: Tank, seeded: [Int]) -> List<Size> {
  var needs: List<Size> = List.filled(tank.cells.size, horizon)
  for cell, timing in tank.beacons { need_around(edit needs, tank, cell, timing.delay) }
  for cell in seeded { need_around(edit needs, tank, cell, 1) }

  // Light goes on from there by one microbe in each step.
  for count in 0..horizon {
    for cell in 0..needs.size {
      if needs[cell] == count and tank.is_painted(cell) {
        need_around(edit needs, tank, cell, count + 1)
      }
    }
  }

  needs
}

fn need_around(edit needs: List<Size>, tank: Tank, cell: Int, count: Size) {
  needs[cell] = min(needs[cell], count)
  for other in tank.mesh.neighbors[cell] { needs[other] = min(needs[other], count) }
}
