import test_tabs { wait }
import ./visitor {
  canvas, color_near, draw_square, figures, open_empty_page, point_at, scale_of, sight_at, stroke,
  tap, watch,
}
import ./symmetry { Symmetry }

with test_tabs

test "a line stays dark until it's tapped, and then the light runs along it once" {
  set_time_limit(2m)
  tab = open_empty_page()
  stroke(tab, [(20.0, 80.0), (70.0, 80.0)])
  expect watch(tab, 60.0, 80.0, 2).size == 1 and sight_at(tab, 60.0, 80.0) == :microbe
  expect sight_at(tab, 60.0, 84.0) == :water
  tap(tab, 22.0, 81.0)
  expect watch(tab, 60.0, 80.0, 3).has(:light)
  expect not watch(tab, 60.0, 80.0, 4).has(:light)
}

test "light doesn't cross a gap that the eraser has cut" {
  set_time_limit(2m)
  tab = open_empty_page()
  stroke(tab, [(20.0, 80.0), (90.0, 80.0)])
  tab.click("Eraser")
  tap(tab, 60.0, 80.0)
  expect sight_at(tab, 60.0, 80.0) == :water
  tab.click("Thread")
  tap(tab, 22.0, 80.0)
  expect watch(tab, 45.0, 80.0, 1).has(:light)
  expect not watch(tab, 75.0, 80.0, 3).has(:light)
}

test "a closed loop lights up by itself, and is still circling much later" {
  set_time_limit(2m)
  tab = open_empty_page()
  draw_square(tab, 30.0, 70.0, 15.0)
  expect watch(tab, 38.0, 85.0, 3).has(:light)
  wait(20s)
  expect watch(tab, 38.0, 85.0, 3).has(:light)
}

test "a stroke has the color of the chosen species, which also puts the eraser away" {
  set_time_limit(2m)
  tab = open_empty_page()
  tab.click("Eraser")
  tab.click("Coral")
  stroke(tab, [(20.0, 80.0), (70.0, 80.0)])
  color = color_near(tab, 40.0, 80.0)
  expect color.r > 2 * color.g
}

test "Undo and Redo take a stroke or a Clear at a time, and a tap isn't a change" {
  set_time_limit(2m)
  tab = open_empty_page()
  stroke(tab, [(20.0, 80.0), (40.0, 80.0), (70.0, 80.0)])
  tap(tab, 150.0, 100.0)
  tab.click("Clear")
  tab.click("Clear")
  for (button, sight) in [("Undo", visitor.Sight.microbe), ("Undo", :water), ("Redo", :microbe)] {
    tab.click(button)
    wait(200ms)
    expect sight_at(tab, 30.0, 80.0) == sight and sight_at(tab, 60.0, 80.0) == sight
  }

  stroke(tab, [(20.0, 90.0), (70.0, 90.0)])
  expect tab.is_disabled("Redo")
}

test "a second finger is ignored, and an interrupted stroke is kept" {
  set_time_limit(2m)
  tab = open_empty_page()
  scale = scale_of(tab)
  tab.finger_down(canvas(), 20.0 * scale, 80.0 * scale)
  tab.finger_down(canvas(), 20.0 * scale, 100.0 * scale, finger: 2)
  tab.finger_move(canvas(), 70.0 * scale, 100.0 * scale, finger: 2)
  tab.finger_move(canvas(), 70.0 * scale, 80.0 * scale)
  tab.cancel_touch()
  stroke(tab, [(120.0, 80.0), (170.0, 80.0)])
  expect sight_at(tab, 45.0, 100.0) == :water and sight_at(tab, 150.0, 80.0) == :microbe
  tab.click("Undo")
  wait(200ms)
  expect sight_at(tab, 45.0, 80.0) == :microbe and sight_at(tab, 150.0, 80.0) == :water
}

test "a loop that spills out of the tank is closed along its side" {
  set_time_limit(2m)
  tab = open_empty_page()
  draw_square(tab, 30.0, 100.0, 20.0)
  expect watch(tab, 40.0, 100.0, 4).has(:light)
}

test "on an upright screen, a stroke appears under the pointer" {
  set_time_limit(2m)
  tab = open_empty_page()
  tab.resize(500, 900)
  tab.click("Patch")
  tab.point_at(canvas(), 80.0, 120.0)
  tab.pointer_down()
  tab.pointer_up()
  wait(400ms)
  width = tab.bounding_box(canvas()).width
  expect tab.color_at(canvas(), 80.0, 120.0).g > 45
  expect tab.color_at(canvas(), width - 80.0, 120.0).g < 45
}

test "a stroke that ends just short of its start is closed, but a wide gap is left" {
  set_time_limit(2m)
  tab = open_empty_page()
  stroke(tab, [(20.0, 20.0), (50.0, 20.0), (50.0, 50.0), (20.0, 50.0), (20.0, 27.0)])
  expect figures(tab).is_empty()
  stroke(tab, [(70.0, 20.0), (100.0, 20.0), (100.0, 50.0), (70.0, 50.0), (70.0, 23.3)])
  expect figures(tab) == ["1 loop circling"]
}

test "a stroke that ends just short of its start is closed, though it has crossed a line" {
  set_time_limit(2m)
  tab = open_empty_page()
  stroke(tab, [(60.0, 35.0), (110.0, 35.0)])
  stroke(tab, [(70.0, 20.0), (100.0, 20.0), (100.0, 50.0), (70.0, 50.0), (70.0, 23.3)])
  wait(1s)
  expect figures(tab) == ["2 loops circling"]
}

test "stopping just short of the start makes the same loops as going all the way" {
  set_time_limit(4m)
  tab = open_empty_page()
  tab.click("Pause")
  square: List<(F64, F64)> = [(120.0, 50.0), (132.0, 50.0), (132.0, 62.0), (120.0, 62.0)]
  eight: List<(F64, F64)> = [(120.0, 50.0), (144.0, 62.0), (144.0, 50.0), (120.0, 62.0)]
  for symmetry in Symmetry.all {
    tab.click("Symmetry")
    tab.click(symmetry.label)
    for corners in [square, eight] {
      var seen = List<List<Text>>()
      for gap in [0.0, 2.0, 3.3] {
        stroke(tab, corners + [(120.0, 50.0 + gap)])
        seen.push(figures(tab))
        tab.click("Undo")
      }

      expect not seen[0].is_empty() and seen.all(it => it == seen[0])
    }
  }
}

// A line between the two ends would enclose a little loop of its own.
test "a stroke that has just crossed its own start isn't closed a second time" {
  set_time_limit(2m)
  tab = open_empty_page()
  stroke(tab, [(20.0, 20.0), (40.0, 27.0), (60.0, 40.0), (60.0, 10.0), (26.0, 21.8), (20.0, 23.5)])
  expect sight_at(tab, 19.5, 21.8) == :water
  expect figures(tab) == ["1 loop circling"]
}

test "no pulse is started while a stroke is still being drawn" {
  set_time_limit(2m)
  tab = open_empty_page()
  draw_square(tab, 20.0, 20.0, 30.0)
  point_at(tab, 100.0, 20.0)
  tab.pointer_down()
  point_at(tab, 120.0, 20.0)
  tab.press("h")
  wait(2s)
  expect figures(tab) == ["0 of 1 loop circling"]
  tab.pointer_up()
  wait(400ms)
  expect figures(tab) == ["1 loop circling"]
}
