// A drawing as text, for the browser's storage and for links.
//
// The text is the count of rest, a hyphen, and then the cells in runs. Each run is a length, which
// is left out if it's 1, and a letter: "w" for water, or "a" for the first species and so on.
//
// Any beacons come before the runs, each as "cell.beat.delay" and a hyphen. If they came last, a
// link that had been cut short could pass for a drawing with fewer of them.
//
// The saved drawing's text begins with `borrowed_mark` if it's a link's drawing just as it came.
// That reads as the sign of the count of rest, so a tab that still runs an older build can open it
// too.
import ./beacon { Beacons, Beat, Timing }
import ./drawing { Drawing, Microbes, can_hold }
import ./species { Species }
import ./tank { Rest }

pub const borrowed_mark = "+"

pub data Snapshot { rest: Rest, drawing: Drawing }

pub fn Snapshot.encode(self) -> Text {
  var text = "{@rest}-", length = 0
  Drawing { microbes, beacons } = @drawing
  for cell in beacons.keys().sorted() {
    text.add("{cell}.{beacons[cell].beat}.{beacons[cell].delay}-")
  }

  for cell, species in microbes {
    length += 1
    if cell + 1 < microbes.size and microbes[cell + 1] == species { continue }
    if length > 1 { text.add("{length}") }
    text.add("{Char(letter_of(species))}")
    length = 0
  }

  text
}

fn letter_of(species: Species?) -> u8 {
  if species is some(kind) { 'a' + u8(Int(kind)) } else { 'w' }
}

// It's none unless the text has exactly `size` cells, so a link that has been cut short is refused.
pub fn Snapshot.decode(text: Str, size: Int) -> Snapshot? {
  claim if result is some(snapshot) { snapshot.drawing.microbes.size == size }

  parts = text.split('-').list()
  if parts.size < 2 { return none }
  rest = try Rest.of(try parts[0].to_int())
  beacons = try decode_beacons(parts[1..parts.size - 1])
  microbes = try decode_runs(parts[parts.size - 1], size)
  if not can_hold(microbes, beacons) { return none }
  Snapshot { rest, drawing: Drawing { microbes, beacons } }
}

fn decode_beacons(parts: [Str]) -> Beacons? {
  var beacons = Beacons()
  for part in parts {
    numbers = part.split('.').list().map(digits => digits.parse_digits(10))
    [some(cell), some(beat), some(delay)] = numbers else return none
    if beacons.has(cell) or delay >= beat { return none }
    beacons[cell] = Timing { beat: try Beat.of(beat), delay }
  }

  beacons
}

fn decode_runs(runs: Str, size: Int) -> Microbes? {
  var microbes = Microbes(), length = 0
  for byte in runs.bytes {
    if byte.to_digit(10) is some(digit) {
      length = length * 10 + Int(digit)
      if length > size { return none }
      continue
    }

    species = if byte == 'w' { none } else { some(try Species.all.get(Int(byte) - 'a')) }
    microbes.grow_by(max(length, 1), species)
    if microbes.size > size { return none }
    length = 0
  }

  if microbes.size == size and length == 0 { microbes } else { none }
}
