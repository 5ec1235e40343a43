// Helpers that paint shapes in a tank, and look at it.
import math { tau }
import ./brush { Brush }
import ./drawing { Drawing }
import ./mesh { Mesh }
import ./point { Point }
import ./tank { Rest, Tank }

pub fn empty_tank(rest: Rest = 8) -> Tank { Tank(Frozen.of(Mesh(60.0, 40.0)), rest) }

pub fn full_size_tank(rest: Rest = 8) -> Tank { Tank(Frozen.of(Mesh.full_size()), rest) }

pub fn stock(edit tank: Tank, drawing: Drawing) {
  for cell, species in drawing.microbes { tank.paint(cell, species) }
  tank.set_beacons(drawing.beacons)
}

pub fn line(edit tank: Tank, brush: Brush, from: Point, to: Point) {
  for cell in brush.cells_under(tank.mesh.value, from, to) {
    tank.paint(cell, if brush == :eraser { none } else { :lagoon })
  }
}

pub fn square(edit tank: Tank, corner: Point, side: F64) {
  corners = [at(0.0, 0.0), at(side, 0.0), at(side, side), at(0.0, side)].map(it => corner + it)
  for i in 0..4 { line(edit tank, :thread, corners[i], corners[(i + 1) % 4]) }
}

pub fn circle(edit tank: Tank, brush: Brush, center: Point, radius: F64) {
  for side in 0..36 {
    from = center + Point.polar(radius, F64(side) * tau / 36.0)
    line(edit tank, brush, from, center + Point.polar(radius, F64(side + 1) * tau / 36.0))
  }
}

// Its loops are so crowded that some have no room for a pulse.
pub fn tight_mesh() -> Tank {
  var tank = empty_tank()
  for i in 0..7 {
    place = 3.0 + F64(i) * 5.5
    line(edit tank, :thread, at(place, 3.0), at(place, 36.0))
    line(edit tank, :thread, at(3.0, place), at(36.0, place))
  }

  tank
}

pub data Bubble { x: u8, y: u8, size: u8, is_thick: Bool }

// Circles of all sizes, crowded together so that they often cross or lie inside one another.
pub fn bubble_bath(bubbles: [Bubble], rest: Rest) -> Tank {
  var tank = empty_tank(rest: rest)
  for bubble in bubbles {
    center = at(20.0 + F64(bubble.x % 20), 8.0 + F64(bubble.y % 24))
    brush = if bubble.is_thick { Brush.ribbon } else { :thread }
    circle(edit tank, brush, center, 0.5 + F64(bubble.size % 12))
  }

  tank
}

pub fn at(x: F64, y: F64) -> Point { Point { x, y } }

pub fn cell_at(tank: Tank, x: F64, y: F64) -> Int {
  tank.mesh.cell_at(at(x, y)) else panic("it's in the tank")
}

pub fn microbe_near(tank: Tank, x: F64, y: F64) -> Int {
  microbes = tank.mesh.within(at(x, y), 3.0).filter(cell => tank.is_painted(cell))
  tank.mesh.nearest(microbes, at(x, y)) else panic("there's a line there")
}

pub fn cells_where(tank: Tank, is_wanted: fn(Int) -> Bool) -> List<Int> {
  List.filled_by(tank.cells.size, cell => cell).filter(cell => is_wanted(cell))
}

// Only moves the light. For the page's whole step, with its beacons and seeds, use a Stage.
pub fn run(edit tank: Tank, steps: Int) {
  for _ in 0..steps { tank.step() }
}

pub fn is_dark(tank: Tank) -> Bool {
  not List.filled_by(tank.cells.size, it => tank.is_lit(it)).has(true)
}

// Runs until a cell has flashed twice, and returns the number of steps between the two.
pub fn period_of(edit tank: Tank, cell: Int) -> Int? {
  var first: Int? = none
  for step in 0..1000 {
    tank.step()
    if not tank.is_lit(cell) { continue }
    if first is some(earlier) { return step - earlier }
    first = step
  }

  none
}
