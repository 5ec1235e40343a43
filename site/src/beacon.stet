// A beacon is a microbe that taps itself. This file says when.

pub const shortest_beat = 6
pub const longest_beat = 240
pub const most_beacons = 64

// How many steps there are from one of a beacon's beats to the next.
pub type Beat = Int where shortest_beat <= it <= longest_beat

pub data Timing { beat: Beat = 48, delay: Int = 0 } where 0 <= delay < beat

// The timing of each beacon, by its cell.
pub type Beacons = Map<Int, Timing>

// The count is from the top of the show, so all beacons keep time with each other.
pub fn Timing.is_due(self, count: Int) -> Bool { count >= 0 and count % @beat == @delay }

pub fn Timing.with_beat(self, beat: Beat) -> Timing {
  claim result.beat == beat and result.delay == if @delay < beat { @delay } else { beat - 1 }

  Timing { beat, delay: min(@delay, beat - 1) }
}

// Makes a beacon of each of these cells that isn't one. It's none if that would be too many.
pub fn placed(beacons: Beacons, cells: [Int]) -> Beacons? {
  claim if beacons.size + cells.count(cell => not beacons.has(cell)) <= 64 { result is not none }
  claim if result is some(after) {
    after.size <= 64 and every cell: Int {
      after.get(cell)
        == if cells.has(cell) and not beacons.has(cell) {
          some(Timing { beat: 48, delay: 0 })
        } else {
          beacons.get(cell)
        }
    }
  }

  var after = copy beacons
  for i, cell in cells {
    invariant after.size <= beacons.size + cells[..i].count(it => not beacons.has(it))
    invariant every it, _ in beacons { after.has(it) }

    if not after.has(cell) { after[cell] = Timing {} }
  }

  if after.size <= most_beacons { after } else { none }
}
