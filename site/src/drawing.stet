// All that a person has put in the tank.
import ./beacon { Beacons, most_beacons }
import ./species { Species }

// What lives in each cell of a mesh. An unpainted cell has none.
pub type Microbes = List<Species?>

pub data Drawing { microbes: Microbes, beacons: Beacons = Map() } where can_hold(microbes, beacons)

// A beacon is always on a microbe.
pub fn can_hold(microbes: [Species?], beacons: Beacons) -> Bool {
  beacons.size <= most_beacons
    and beacons.all((cell, _) => 0 <= cell < microbes.size and microbes[cell] is not none)
}
