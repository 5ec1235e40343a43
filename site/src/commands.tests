import test_tabs { css, role, wait }
import ./visitor { canvas, figures, open_empty_page, open_page, sight_at }

with test_tabs

test "a loop can be drawn, tapped and undone with the keys alone" {
  set_time_limit(2m)
  tab = open_empty_page()
  tab.press("p")
  tab.focus(canvas())
  tab.key_down("shift")
  for arrow in ["right", "down", "left", "up"] {
    for _ in 0..5 { tab.press(arrow) }
  }

  tab.key_up("shift")
  expect figures(tab) == ["0 of 1 loop circling"]
  tab.press("enter")
  wait(200ms)
  expect sight_at(tab, 98.0, 56.0) == :light and sight_at(tab, 106.0, 71.0) == :microbe
  tab.press("ctrl+z")
  expect figures(tab).is_empty()
  tab.press("ctrl+shift+z")
  expect figures(tab) == ["0 of 1 loop circling"]
}

test "keys choose a brush and open the help, which gives the count of rest" {
  set_time_limit(2m)
  tab = open_page()
  tab.press("3")
  expect tab.attribute("Patch", "aria-pressed") == "true"
  tab.press("?")
  expect tab.has_text(role(:dialog), "it rests for 8 steps")
  expect tab.has_text(role(:dialog), "A beacon is a microbe that taps itself")
  expect tab.has_text(role(:dialog), "plays the show from its beginning")
  keys = tab.texts(css(".keys dt, .keys dd"))
  expect keys[(keys.find("From the top") else panic("it's listed")) + 1] == "R"
  tab.click("Close")
  expect tab.count(role(:dialog)) == 0
}
