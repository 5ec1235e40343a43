import ./beacon { most_beacons }

fn sample(beacons: [(Int, Timing)]) -> Snapshot {
  microbes: Microbes = [none, none, none, :lagoon, :moss, :moss]
  Snapshot { rest: 8, drawing: Drawing { microbes, beacons: Map.of_pairs(beacons) } }
}

expect sample([]).encode() == "8-3wa2f"

expect sample([(5, Timing {}), (3, Timing { beat: 37, delay: 5 })]).encode()
  == "8-3.37.5-5.48.0-3wa2f"

// Gives the timings to the first microbes, from the last of those back.
fn snapshot_of(rest: Rest, microbes: Microbes, timings: [Timing]) -> Snapshot {
  cells = List.filled_by(microbes.size, it => it).filter(cell => microbes[cell] is not none)
  var beacons = Beacons()
  for i in reverse 0..min(min(cells.size, timings.size), most_beacons) {
    beacons[cells[i]] = timings[i]
  }

  Snapshot { rest, drawing: Drawing { microbes, beacons } }
}

test "a drawing reads back as it was" (rest: Rest, microbes: Microbes, timings: List<Timing>) {
  snapshot = snapshot_of(rest, microbes, timings)
  expect Snapshot.decode(snapshot.encode(), microbes.size) == snapshot
}

test "text that's cut short anywhere is refused" (
  rest: Rest,
  microbes: [Species?; 12],
  timings: List<Timing>,
) {
  text = snapshot_of(rest, microbes, timings).encode()
  for length in 0..text.size { expect Snapshot.decode(text[..length], 12) is none }
}

expect Snapshot.decode("8-3.6.5-5.240.239-3wa2f", 6)
  == sample([(3, Timing { beat: 6, delay: 5 }), (5, Timing { beat: 240, delay: 239 })])

test "text that has an impossible beacon is refused whole" {
  impossible = each(
    "2.48.0",  // It's on water.
    "6.48.0",  // It's outside the tank.
    "4.48.0",  // Its microbe already has one.
    "3.5.0",
    "3.241.0",
    "3.48.48",
    "3.48.-1",
    "-3.48.0",
    "3.48",
    "3.48.",
    "3.48.0.0",
    "3.99999999999999999999999.0",
    "",
  )
  expect Snapshot.decode("8-4.48.0-{impossible}-3wa2f", 6) is none
}

test "text may have 64 beacons, and no more" {
  count = each(64, 65)
  text = "8-" + List.filled_by(count, cell => "{cell}.48.0-").join("") + "70a"
  expect Snapshot.decode(text, 70)?.drawing.beacons.size
    == if count == 64 { some(64) } else { none }
}

test "text that's damaged is refused" {
  text = each(
    "",
    "8",
    "8-3wa",
    "8-3wa3f",
    "8-3wa2f1",
    "8-3wa2g",
    "8-3wa2F",
    "3-6w",
    "41-6w",
    "x-6w",
    "8-99999999999999999999999w",
  )
  expect Snapshot.decode(text, 6) is none
}

test "runs are read only if they add up to the tank" (lengths: List<u8>, spare: Bool) {
  text = "8-" + lengths.map(length => "{Int(length) + 1}c").join("")
  total = lengths.sum(length => Int(length) + 1)
  expect Snapshot.decode(text, total)?.drawing.microbes.size == total
  expect Snapshot.decode(text, if spare { total + 1 } else { total - 1 }) is none
}
