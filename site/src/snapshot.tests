expect Snapshot { rest: 8, drawing: [none, none, none, :lagoon, :moss, :moss] }.encode()
  == "8-3wa2f"

test "a drawing reads back as it was" (snapshot: Snapshot) {
  expect Snapshot.decode(snapshot.encode(), snapshot.drawing.size) == snapshot
}

test "text that's damaged is refused" {
  text = each(
    "",
    "8",
    "8-3wa",
    "8-3wa3f",
    "8-3wa2f1",
    "8-3wa2g",
    "8-3wa2F",
    "3-6w",
    "41-6w",
    "x-6w",
    "8-99999999999999999999999w",
  )
  expect Snapshot.decode(text, 6) is none
}

test "runs are read only if they add up to the tank" (lengths: List<u8>, spare: Bool) {
  text = "8-" + lengths.map(length => "{Int(length) + 1}c").join("")
  total = lengths.sum(length => Int(length) + 1)
  expect Snapshot.decode(text, total)?.drawing.size == total
  expect Snapshot.decode(text, if spare { total + 1 } else { total - 1 }) is none
}
