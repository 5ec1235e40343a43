import ./beacon { Timing }
import ./tank { Rest }

const cells = 12

// A drawing of one microbe, which is known by that microbe's cell.
fn dot(cell: Int, rest: Rest = 8) -> Snapshot {
  Snapshot {
    rest,
    drawing: Drawing {
      microbes: List.filled_by(cells, i => if i == cell { some(:coral) } else { none }),
    },
  }
}

fn after_keeping(kept: [Int]) -> EarlierDrawings {
  var drawings = EarlierDrawings {}
  for cell in kept { drawings.keep(dot(cell)) }
  drawings
}

fn dots(numbers: [Int]) -> List<Snapshot> { numbers.map(cell => dot(cell)) }

test "a ninth drawing pushes off the last, or the one above if the last is being chosen" {
  var drawings = after_keeping([1, 2, 3, 4, 5, 6, 7, 8, 9])
  expect drawings.entries == dots([9, 8, 7, 6, 5, 4, 3, 2])
  drawings.keep(dot(10), chosen: dot(2).drawing)
  expect drawings.entries == dots([10, 9, 8, 7, 6, 5, 4, 2])
  drawings.keep(dot(11), chosen: dot(4).drawing)
  expect drawings.entries == dots([11, 10, 9, 8, 7, 6, 5, 4])
}

test "a drawing that's already kept moves to the top with its newer count, and pushes off none" {
  var drawings = after_keeping([1, 2, 3, 4, 5, 6, 7, 8])
  drawings.keep(dot(3, rest: 12))
  expect drawings.entries
    == dots([3, 8, 7, 6, 5, 4, 2, 1]).map(it => if it == dot(3) { dot(3, rest: 12) } else { it })
}

test "missing drawings go on top in their order, and one that's there is left as it is" {
  var drawings = after_keeping([1, 2, 3, 4, 5, 6, 7]), unsaved = after_keeping([9, 10])
  unsaved.keep(dot(4, rest: 12))
  (chosen, last) = each((none, 2), (some(dot(1).drawing), 1))
  drawings.add_missing(unsaved, chosen)
  expect drawings.entries == dots([10, 9, 7, 6, 5, 4, 3, last])
}

test "the same microbes in another color are another drawing" {
  var drawings = after_keeping([1])
  var recolored = dot(1)
  recolored.drawing.microbes[1] = :amber
  drawings.keep(recolored)
  expect drawings.entries == [recolored, dot(1)]
}

fn beacon_dot(timing: Timing) -> Snapshot {
  Snapshot { rest: 8, drawing: Drawing { ..dot(1).drawing, beacons: Map.of_pairs([(1, timing)]) } }
}

test "the same microbes with a beacon, or with another timing, are another drawing" {
  var drawings = after_keeping([1])
  timings = [Timing {}, Timing { beat: 47 }, Timing { delay: 1 }]
  for timing in timings { drawings.keep(beacon_dot(timing)) }
  expect drawings.entries == timings.reversed().map(beacon_dot) + [dot(1)]
  expect EarlierDrawings.decode(drawings.encode(), cells) == drawings
}

test "the earlier drawings read back as they were" (kept: List<(u8, Rest)>) {
  var drawings = EarlierDrawings {}
  for (cell, rest) in kept { drawings.keep(dot(Int(cell) % cells, rest: rest)) }
  expect EarlierDrawings.decode(drawings.encode(), cells) == drawings
}

test "an entry that can't be read is left out, and takes no other's place" {
  full = after_keeping([1, 2, 3, 4, 5, 6, 7, 8])
  var lines = full.entries.map(entry => entry.encode())
  lines.insert(each(0..=8), each("", "8-3w", "8-13w", "41-12a", "8-12z", `{"`, "é"))
  expect EarlierDrawings.decode(lines.join("\n"), cells) == full
}
