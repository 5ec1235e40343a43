import ./beacon { Timing }
import ./tank { Rest }

const cells = 12

// A drawing of one microbe, which is known by that microbe's cell.
fn dot(cell: Int, rest: Rest = 8) -> Snapshot {
  Snapshot {
    rest,
    drawing: Drawing {
      microbes: List.filled_by(cells, i => if i == cell { some(:coral) } else { none }),
    },
  }
}

fn shelf_of(kept: [Int]) -> Shelf {
  var shelf = Shelf {}
  for cell in kept { shelf.keep(dot(cell)) }
  shelf
}

fn dots(numbers: [Int]) -> List<Snapshot> { numbers.map(cell => dot(cell)) }

test "a ninth drawing pushes off the last, or the one above if the last is being chosen" {
  var shelf = shelf_of([1, 2, 3, 4, 5, 6, 7, 8, 9])
  expect shelf.entries == dots([9, 8, 7, 6, 5, 4, 3, 2])
  shelf.keep(dot(10), chosen: dot(2).drawing)
  expect shelf.entries == dots([10, 9, 8, 7, 6, 5, 4, 2])
  shelf.keep(dot(11), chosen: dot(4).drawing)
  expect shelf.entries == dots([11, 10, 9, 8, 7, 6, 5, 4])
}

test "a drawing that's already listed moves to the top with its newer count, and pushes off none" {
  var shelf = shelf_of([1, 2, 3, 4, 5, 6, 7, 8])
  shelf.keep(dot(3, rest: 12))
  expect shelf.entries
    == dots([3, 8, 7, 6, 5, 4, 2, 1]).map(it => if it == dot(3) { dot(3, rest: 12) } else { it })
}

test "missing drawings go on top in their order, and one that's there is left as it is" {
  var shelf = shelf_of([1, 2, 3, 4, 5, 6, 7]), unlisted = shelf_of([9, 10])
  unlisted.keep(dot(4, rest: 12))
  (chosen, last) = each((none, 2), (some(dot(1).drawing), 1))
  shelf.add_missing(unlisted, chosen)
  expect shelf.entries == dots([10, 9, 7, 6, 5, 4, 3, last])
}

test "the same microbes in another color are another drawing" {
  var shelf = shelf_of([1])
  var recolored = dot(1)
  recolored.drawing.microbes[1] = :amber
  shelf.keep(recolored)
  expect shelf.entries == [recolored, dot(1)]
}

fn beacon_dot(timing: Timing) -> Snapshot {
  Snapshot { rest: 8, drawing: Drawing { ..dot(1).drawing, beacons: Map.of_pairs([(1, timing)]) } }
}

test "the same microbes with a beacon, or with another timing, are another drawing" {
  var shelf = shelf_of([1])
  timings = [Timing {}, Timing { beat: 47 }, Timing { delay: 1 }]
  for timing in timings { shelf.keep(beacon_dot(timing)) }
  expect shelf.entries == timings.reversed().map(beacon_dot) + [dot(1)]
  expect Shelf.decode(shelf.encode(), cells) == shelf
}

test "a shelf reads back as it was" (kept: List<(u8, Rest)>) {
  var shelf = Shelf {}
  for (cell, rest) in kept { shelf.keep(dot(Int(cell) % cells, rest: rest)) }
  expect Shelf.decode(shelf.encode(), cells) == shelf
}

test "an entry that can't be read is left out, and takes no other's place" {
  full = shelf_of([1, 2, 3, 4, 5, 6, 7, 8])
  var lines = full.entries.map(entry => entry.encode())
  lines.insert(each(0..=8), each("", "8-3w", "8-13w", "41-12a", "8-12z", `{"`, "é"))
  expect Shelf.decode(lines.join("\n"), cells) == full
}
