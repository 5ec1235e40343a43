// A drawing as text, for the browser's storage and for links.
//
// The text is the count of rest, a hyphen, and then the cells in runs. Each run is a length, which
// is left out if it's 1, and a letter: "w" for water, or "a" for the first species and so on.
import ./species { Drawing, Species }
import ./tank { Rest }

pub data Snapshot { rest: Rest, drawing: Drawing }

pub fn Snapshot.encode(self) -> Text {
  var text = "{@rest}-", length = 0
  for cell, species in @drawing {
    length += 1
    if cell + 1 < @drawing.size and @drawing[cell + 1] == species { continue }
    if length > 1 { text.add("{length}") }
    text.add("{Char(letter_of(species))}")
    length = 0
  }

  text
}

fn letter_of(species: Species?) -> u8 {
  if species is some(kind) { 'a' + u8(Int(kind)) } else { 'w' }
}

// It's none unless the text has exactly `size` cells, so a link that has been cut short is refused.
pub fn Snapshot.decode(text: Str, size: Int) -> Snapshot? {
  claim if result is some(snapshot) { snapshot.drawing.size == size }

  (count, some(runs)) = text.cut('-') else return none
  rest = try Rest.of(try count.to_int())
  var drawing = Drawing(), length = 0
  for byte in runs.bytes {
    if byte.to_digit(10) is some(digit) {
      length = length * 10 + Int(digit)
      if length > size { return none }
      continue
    }

    species = if byte == 'w' { none } else { some(try Species.all.get(Int(byte) - 'a')) }
    drawing.grow_by(max(length, 1), species)
    if drawing.size > size { return none }
    length = 0
  }

  if drawing.size == size and length == 0 { Snapshot { rest, drawing } } else { none }
}
