// A beacon is a microbe that taps itself. This file says when.

pub const shortest_beat = 6
pub const longest_beat = 240
pub const most_beacons = 64

// How many steps there are from one of a beacon's beats to the next.
pub type Beat = Int where shortest_beat <= it <= longest_beat

pub data Timing { beat: Beat = 48, delay: Int = 0 } where 0 <= delay < beat

// The timing of each beacon, by its cell.
pub type Beacons = Map<Int, Timing>

// The steps are counted from the page's loading, so all beacons keep time with each other.
pub fn Timing.is_due(self, step: Int) -> Bool { step % @beat == @delay }
