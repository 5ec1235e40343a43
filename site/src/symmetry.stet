// Repeats a stroke about the middle of the tank, as a kaleidoscope would.
import math { tau }
import ./point { Point }

pub table Symmetry | label: Str    | turns: Int | is_mirrored: Bool {
  single           | "No symmetry" | 1          | false
  butterfly        | "Butterfly"   | 1          | true
  quarters         | "Quarters"    | 2          | true
  pinwheel         | "Pinwheel"    | 5          | false
  snowflake        | "Snowflake"   | 6          | true
}

// A point and all its copies, which are always in the same order.
pub fn Symmetry.copies(self, point: Point, center: Point) -> List<Point> {
  var copies = List<Point>()
  for turn in 0..@turns {
    offset = (point - center).turned(F64(turn) * tau / F64(@turns))
    copies.push(center + offset)
    if @is_mirrored { copies.push(center + Point { x: -offset.x, y: offset.y }) }
  }

  copies
}
