import ./brush { Brush }
import ./sketch { at, circle, empty_tank, line }
import ./survey { Survey }

// The numbers of lone loops, and of those that share a side.
fn count_kinds(tank: Tank) -> (Int, Int) {
  loops = Survey.of(tank).loops
  (loops.count(site => site.kind == :lone_loop), loops.count(site => site.kind == :shared_loop))
}

test "the loops of a mesh share their sides, however tight or thick it is" {
  (brush, width) = each((Brush.thread, 4.5), (:thread, 11.0), (:ribbon, 8.0), (:ribbon, 11.0))
  var tank = empty_tank()
  for i in 0..4 {
    place = 3.0 + F64(i) * width
    line(edit tank, brush, at(place, 3.0), at(place, 3.0 + 3.0 * width))
    line(edit tank, brush, at(3.0, place), at(3.0 + 3.0 * width, place))
  }

  expect count_kinds(tank) == (0, 9)
}

test "a figure of eight has two lone loops, and a divided circle has none" {
  brush = each(Brush.thread, Brush.ribbon)
  var eight = empty_tank(), divided = empty_tank()
  corners = [at(10.0, 8.0), at(50.0, 32.0), at(50.0, 8.0), at(10.0, 32.0)]
  for i in 0..4 { line(edit eight, brush, corners[i], corners[(i + 1) % 4]) }
  circle(edit divided, brush, at(30.0, 20.0), 12.0)
  line(edit divided, brush, at(30.0, 8.0), at(30.0, 32.0))
  expect count_kinds(eight) == (2, 0) and count_kinds(divided) == (0, 2)
}

test "loops are lone if only a line or a patch joins them, even when one is inside the other" {
  brush = each(Brush.thread, Brush.ribbon)
  var nested = empty_tank(), bridged = empty_tank()
  for radius in [8.0, 15.0] { circle(edit nested, brush, at(30.0, 20.0), radius) }
  line(edit nested, brush, at(38.0, 20.0), at(45.0, 20.0))
  for x in [14.0, 46.0] { circle(edit bridged, brush, at(x, 20.0), 12.0) }
  line(edit bridged, :patch, at(30.0, 20.0), at(30.0, 20.0))
  expect count_kinds(nested) == (2, 0) and count_kinds(bridged) == (2, 0)
}
