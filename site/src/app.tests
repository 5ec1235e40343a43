import test_tabs
import ./visitor { Sight, open_page, sight_at, watch }

with test_tabs

test "the page opens on a scene that lights up by itself" {
  set_time_limit(2m)
  tab = open_page()
  expect sight_at(tab, 70.0, 105.0) == :water

  // This is the top of the large bubble.
  expect watch(tab, 30.0, 11.0, 5) == Set.of([Sight.microbe, :light])
}

test "the sound is off until it's asked for, and the show goes on while it plays" {
  set_time_limit(2m)
  tab = open_page()
  expect tab.attribute("Sound", "aria-pressed") == "false"
  tab.click("Sound")
  expect tab.attribute("Sound", "aria-pressed") == "true"
  expect watch(tab, 30.0, 11.0, 5).has(:light)
}

test "the page stands up to being used at random" {
  set_time_limit(4m)
  open_page().run_random_steps(30)
}
