import test_tabs { wait }
import ./visitor { Sight, canvas, figures, open_page, remark, sight_at, watch }

with test_tabs

test "the page opens on a scene that lights up by itself" {
  set_time_limit(2m)
  tab = open_page()
  expect sight_at(tab, 70.0, 105.0) == :water

  // This is the top of the large bubble.
  expect watch(tab, 30.0, 11.0, 5) == Set.of([Sight.microbe, :light])
}

test "the first show in README.md goes as it says" {
  set_time_limit(2m)
  tab = open_page()
  tab.click("Clear")
  expect remark(tab).starts_with("The tank is empty.")
  while not tab.is_focused(canvas()) { tab.press("shift+tab") }
  tab.key_down("shift")
  for arrow in ["right", "down", "left", "up"] {
    for _ in 0..5 { tab.press(arrow) }
  }

  tab.key_up("shift")
  expect remark(tab)
    == "That loop takes 49 steps and a microbe recovers in 9, so it can keep a pulse."
  wait(1s)
  expect figures(tab) == ["1 loop circling"]
}

test "the sound is off until it's asked for, and the show goes on while it plays" {
  set_time_limit(2m)
  tab = open_page()
  expect tab.attribute("Sound", "aria-pressed") == "false"
  tab.click("Sound")
  expect tab.attribute("Sound", "aria-pressed") == "true"
  expect watch(tab, 30.0, 11.0, 5).has(:light)
}

test "the page stands up to being used at random" {
  set_time_limit(4m)
  open_page().run_random_steps(30)
}
