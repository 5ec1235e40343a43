// Plays the drawing as an instrument. Each loop rings when light passes its top, and longer loops
// ring lower, so loops of different sizes weave a rhythm. Spirals throb underneath. A beacon rings
// on its beat, as a loop of that many steps would.
import ./point { Point }
import ./survey { Site, Survey }
import ./tank { Tank }

// A dense drawing would otherwise be a din.
const most_notes_a_step = 3

// The notes are from a pentatonic scale, in which any of them go together.
const scale: List<Int> = [0, 2, 4, 7, 9]
const lowest_hertz = 130.81
const highest_loop_degree = 17

// `pan` is from -1 at the left of the tank to 1 at the right.
pub data Note { hertz: F64, volume: F64, pan: F64 }

pub fn notes_now(survey: Survey, tank: Tank) -> List<Note> {
  var notes = List<Note>()
  for site in survey.loops {
    if is_ringing(site, tank) {
      notes.push(
        note_at(site.center, tank, min(degree_of(site.steps()), highest_loop_degree), 0.12)
      )
    }
  }

  for index, site in survey.patches {
    if is_ringing(site, tank) { notes.push(note_at(site.center, tank, index * 3 % 6, 0.04)) }
  }

  notes.truncate(most_notes_a_step)
  notes
}

// Beacons that flash together on one note sound it once, from their middle.
pub fn beacon_notes(flashed: [Int], tank: Tank) -> List<Note> {
  var choirs = Map<Int, List<Int>>()
  for cell in flashed {
    choirs.get_or_insert(degree_of(tank.beacons[cell].beat), []).push(cell)
  }

  choirs.map(
    (degree, cells) => note_at(tank.mesh.point(tank.mesh.middle_of(cells)), tank, degree, 0.12)
  )
}

fn is_ringing(site: Site, tank: Tank) -> Bool { tank.is_lit(site.seed.ring[0]) }

// A loop that's twice as long is three notes lower.
fn degree_of(steps: Int) -> Int { (27.0 - 3.0 * F64(steps).log2()).to_int_clamped(0, 27) }

fn note_at(place: Point, tank: Tank, degree: Int, volume: F64) -> Note {
  semitones = degree / scale.size * 12 + scale[degree % scale.size]
  hertz = lowest_hertz * (F64(semitones) / 12.0).exp2()
  Note { hertz, volume, pan: place.x / tank.mesh.width * 2.0 - 1.0 }
}
