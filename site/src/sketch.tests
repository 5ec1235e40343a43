// Helpers that paint shapes in a small tank.
import math { tau }
import ./brush { Brush }
import ./mesh { Mesh }
import ./point { Point }
import ./tank { Rest, Tank }

pub fn empty_tank(rest: Rest = 8) -> Tank { Tank(Frozen.of(Mesh(60.0, 40.0)), rest) }

pub fn line(edit tank: Tank, brush: Brush, from: Point, to: Point) {
  for cell in brush.cells_under(tank.mesh.value, from, to) {
    tank.paint(cell, if brush == :eraser { none } else { :lagoon })
  }
}

pub fn circle(edit tank: Tank, brush: Brush, center: Point, radius: F64) {
  for side in 0..36 {
    from = center + Point.polar(radius, F64(side) * tau / 36.0)
    line(edit tank, brush, from, center + Point.polar(radius, F64(side + 1) * tau / 36.0))
  }
}

pub data Bubble { x: u8, y: u8, size: u8, is_thick: Bool }

// Circles of all sizes, crowded together so that they often cross or lie inside one another.
pub fn bubble_bath(bubbles: [Bubble], rest: Rest) -> Tank {
  var tank = empty_tank(rest: rest)
  for bubble in bubbles {
    center = at(20.0 + F64(bubble.x % 20), 8.0 + F64(bubble.y % 24))
    brush = if bubble.is_thick { Brush.ribbon } else { :thread }
    circle(edit tank, brush, center, 0.5 + F64(bubble.size % 12))
  }

  tank
}

pub fn at(x: F64, y: F64) -> Point { Point { x, y } }

pub fn run(edit tank: Tank, steps: Int) {
  for _ in 0..steps { tank.step() }
}

pub fn is_dark(tank: Tank) -> Bool {
  not List.filled_by(tank.cells.size, it => tank.is_lit(it)).has(true)
}

// Runs until a cell has flashed twice, and returns the number of steps between the two.
pub fn period_of(edit tank: Tank, cell: Int) -> Int? {
  var first: Int? = none
  for step in 0..1000 {
    tank.step()
    if not tank.is_lit(cell) { continue }
    if first is some(earlier) { return step - earlier }
    first = step
  }

  none
}
