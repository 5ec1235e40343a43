import test_tabs { css, open_blank_tab, wait }
import ./visitor { draw_square, open_empty_page, sight_at, stroke, tap, watch }

with test_tabs

fn step(tab: test_tabs.BrowserTab, steps: Int) {
  for _ in 0..steps { tab.click("One step") }
  wait(200ms)
}

test "a tap does nothing until a microbe has rested for as many steps as the slider says" {
  set_time_limit(2m)
  tab = open_empty_page()
  stroke(tab, [(20.0, 80.0), (70.0, 80.0)])
  tab.click("Tune")
  tab.type("Rest", "12")
  expect tab.texts(css("output")) == ["12 steps", "24 steps a second"]
  expect tab.is_visible("A loop needs at least 14 steps to keep a pulse.")
  tab.press("escape")
  tab.click("Pause")
  tap(tab, 40.0, 80.0)
  expect sight_at(tab, 40.0, 80.0) == :light
  step(tab, 12)
  tap(tab, 40.0, 80.0)
  expect sight_at(tab, 40.0, 80.0) == :microbe
  step(tab, 1)
  tap(tab, 40.0, 80.0)
  expect sight_at(tab, 40.0, 80.0) == :light
  wait(3s)
  expect sight_at(tab, 40.0, 80.0) == :light and tab.is_visible("Play")
}

test "the light travels at the speed that the slider says" {
  set_time_limit(2m)
  tab = open_empty_page()
  stroke(tab, [(20.0, 80.0), (70.0, 80.0)])
  tab.click("Tune")
  tab.type("Speed", "5")
  tab.press("escape")

  // These are about 16 microbes apart.
  tap(tab, 20.0, 80.0)
  expect not watch(tab, 40.0, 80.0, 2).has(:light)
  expect watch(tab, 40.0, 80.0, 2).has(:light)
}

test "with seeding off, a hushed loop stays dark, and a tap's two waves cancel" {
  set_time_limit(2m)
  tab = open_empty_page()
  draw_square(tab, 30.0, 70.0, 15.0)
  tab.click("Tune")
  tab.click("Start pulses and spirals for me")
  tab.press("escape")
  expect watch(tab, 38.0, 85.0, 3).has(:light)
  tab.click("Hush")
  wait(600ms)
  tap(tab, 38.0, 70.0)
  expect watch(tab, 38.0, 85.0, 2).has(:light)
  expect not watch(tab, 38.0, 85.0, 3).has(:light)
}

test "the show waits for Play on a device that asks for less motion" {
  tab = open_blank_tab()
  tab.set_reduced_motion(true)
  tab.visit("/")
  expect tab.is_visible("Play")
}
