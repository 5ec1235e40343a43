// An outlet is water in which a gate may end. That's the water outside all loops, and the hole of
// any loop that's long enough. It isn't a speck, and nor is it a short loop's hole, since a pulse
// would get round that and into its own wake.
pub data Outlets { is_outlet: [Bool], except: Set<Int> = Set() }

// The outlets that are on the far side of a ring, from the hole that it goes round.
pub fn Outlets.beyond(self, hole: [Int]) -> Outlets {
  Outlets { is_outlet: @is_outlet, except: Set.of(hole) }
}

pub fn Outlets.has(self, cell: Int) -> Bool { @is_outlet[cell] and not @except.has(cell) }
