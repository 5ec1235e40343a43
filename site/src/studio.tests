import test_tabs { wait }
import ./visitor { draw_square, figures, open_empty_page, sight_at, stroke }

with test_tabs

test "a symmetry repeats a stroke about the middle, and Undo takes back every copy" {
  set_time_limit(2m)
  tab = open_empty_page()
  tab.click("Symmetry")
  tab.click("Butterfly")
  stroke(tab, [(20.0, 80.0), (50.0, 80.0)])
  expect sight_at(tab, 166.0, 80.0) == :microbe and sight_at(tab, 166.0, 32.0) == :water
  tab.click("Symmetry")
  tab.click("Pinwheel")
  draw_square(tab, 120.0, 50.0, 12.0)
  expect figures(tab) == ["5 loops circling"]
  tab.click("Undo")
  expect figures(tab).is_empty()
}

test "a scene replaces the drawing, and Undo brings that back" {
  set_time_limit(2m)
  tab = open_empty_page()
  draw_square(tab, 20.0, 20.0, 30.0)
  tab.click("Scenes")
  tab.click("Rose window")
  wait(1s)

  // It has ten petals, and three rings on each side.
  expect figures(tab) == ["16 loops circling", "1 broad patch"]
  tab.click("Undo")
  wait(1s)
  expect figures(tab) == ["1 loop circling"]
}
