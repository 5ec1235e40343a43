import test_tabs { wait }
import ./visitor {
  choose, draw_square, figures, open_empty_page, open_still_page, point_at, saved_text, sight_at,
  stroke, take_steps,
}

with test_tabs

test "a symmetry repeats a stroke about the middle, and Undo takes back every copy" {
  set_time_limit(2m)
  tab = open_empty_page()
  tab.click("Symmetry")
  tab.click("Butterfly")
  stroke(tab, [(20.0, 80.0), (50.0, 80.0)])
  expect sight_at(tab, 166.0, 80.0) == :microbe and sight_at(tab, 166.0, 32.0) == :water
  tab.click("Symmetry")
  tab.click("Pinwheel")
  draw_square(tab, 120.0, 50.0, 12.0)
  expect figures(tab) == ["5 loops circling"]
  tab.click("Undo")
  expect figures(tab).is_empty()
}

test "a scene replaces the drawing, and Undo brings that back" {
  set_time_limit(2m)
  tab = open_empty_page()
  draw_square(tab, 20.0, 20.0, 30.0)
  choose(tab, "Rose window")
  wait(1s)

  // It has ten petals, and three rings on each side.
  expect figures(tab) == ["16 loops circling", "1 broad patch"]
  tab.click("Undo")
  wait(1s)
  expect figures(tab) == ["1 loop circling"]
}

test "Clear hushes the tank, even if it's empty, and then there's nothing to undo" {
  set_time_limit(2m)
  has_square = each(false, true)
  tab = open_still_page()
  if has_square { draw_square(tab, 100.0, 20.0, 30.0) }
  tab.click("Clear")
  expect tab.is_enabled("Undo") == has_square
  stroke(tab, [(20.0, 50.0), (80.0, 50.0)])
  take_steps(tab, 8)
  visitor.tap(tab, 50.0, 50.0)
  expect sight_at(tab, 50.0, 50.0) == :microbe
  take_steps(tab, 1)
  visitor.tap(tab, 50.0, 50.0)
  expect sight_at(tab, 50.0, 50.0) == :light
}

test "choosing the scene that's in the tank starts it from the top, and isn't a change" {
  set_time_limit(2m)
  tab = open_still_page()
  choose(tab, "Orchard")
  tab.reload()
  take_steps(tab, 30)
  expect figures(tab) == ["5 loops circling", "1 broad patch"]
  choose(tab, "Orchard")
  expect figures(tab) == ["0 of 5 loops circling", "1 broad patch"] and tab.is_disabled("Undo")
}

test "Undo goes back just 100 changes" {
  set_time_limit(8m)
  tab = open_still_page()
  var first_line = ""
  for i in 0..101 {
    (x, y) = (10.0 + 15.0 * F64(i % 12), 10.0 + 10.0 * F64(i / 12))
    stroke(tab, [(x, y), (x + 6.0, y)])
    if i == 0 { first_line = saved_text(tab) }
  }

  for _ in 0..100 {
    expect tab.is_enabled("Undo")
    tab.click("Undo")
  }

  expect tab.is_disabled("Undo") and saved_text(tab) == first_line
  wait(200ms)
  expect sight_at(tab, 13.0, 10.0) == :microbe and sight_at(tab, 28.0, 10.0) == :water
}

// The keys choose a brush and close a beacon's panel, which both end a slider's drag.
test "a stroke is still one change if a key is pressed in the middle of it" {
  set_time_limit(2m)
  tab = open_still_page()
  point_at(tab, 20.0, 50.0)
  tab.pointer_down()
  point_at(tab, 50.0, 50.0)
  tab.press(each("2", "escape"))
  point_at(tab, 80.0, 50.0)
  tab.pointer_up()
  wait(200ms)
  expect sight_at(tab, 35.0, 50.0) == :microbe and sight_at(tab, 65.0, 50.0) == :microbe
  tab.click("Undo")
  expect saved_text(tab) == "8-16264w" and tab.is_disabled("Undo")
}
