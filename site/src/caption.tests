import test_tabs { css, wait }
import ./visitor {
  choose, choose_rest, draw_square, figures, open_empty_page, open_page, open_still_page,
  place_beacon, remark, sight_at, stroke, tap,
}

with test_tabs

test "the first scene has six bubbles, the loop at the tree's root, and two jellyfish" {
  set_time_limit(2m)
  expect figures(open_page()) == ["7 loops circling", "2 broad patches"]
}

test "the figures follow what's drawn, cut and hushed" {
  set_time_limit(2m)
  tab = open_empty_page()
  expect figures(tab).is_empty() and remark(tab).starts_with("The tank is empty.")
  tap(tab, 100.0, 50.0)
  expect remark(tab).starts_with("Nothing lives there")
  draw_square(tab, 20.0, 20.0, 30.0)
  expect figures(tab) == ["1 loop circling"]
  draw_square(tab, 70.0, 20.0, 20.0)
  tab.click("Patch")
  tap(tab, 150.0, 60.0)
  expect remark(tab) == "That patch is broad enough for a spiral."
  expect figures(tab) == ["2 loops circling", "1 broad patch"]
  tab.click("Eraser")
  tap(tab, 80.0, 40.0)
  expect figures(tab) == ["1 loop circling", "1 broad patch"]
  tab.click("Hush")
  expect figures(tab) == ["0 of 1 loop circling", "1 broad patch"]
  wait(1s)
  expect figures(tab) == ["1 loop circling", "1 broad patch"]
}

test "a loop that's too short is left dark, until the rest is short enough for it" {
  set_time_limit(2m)
  tab = open_empty_page()
  choose_rest(tab, 40)
  tab.click("Tune")
  tab.click("Show each loop's steps")
  tab.press("escape")
  draw_square(tab, 30.0, 70.0, 8.0)
  steps = tab.texts(css(".length.short")).join("").to_int() else panic("there's one label")

  // The square is 32 units round, and microbes are a little over a unit apart.
  expect 22 <= steps <= 32
  expect remark(tab).starts_with("That loop takes only {steps} steps, and a microbe needs 41 ")
  choose_rest(tab, steps - 1)
  wait(3s)
  expect figures(tab) == ["1 too short"] and sight_at(tab, 34.0, 70.0) == :microbe
  choose_rest(tab, steps - 2)
  wait(1s)
  expect figures(tab) == ["1 loop circling"] and tab.texts(css(".length")) == ["{steps}"]
  draw_square(tab, 100.0, 20.0, 40.0)
  long = tab.texts(css(".length"))[0]
  expect remark(tab)
    .starts_with("That loop takes {long} steps and a microbe recovers in {steps - 1},")
}

test "the remark follows a tap, a new Rest, a beacon, an earlier drawing and a link" {
  set_time_limit(2m)
  tab = open_still_page()
  stroke(tab, [(20.0, 50.0), (80.0, 50.0)])
  tap(tab, 50.0, 50.0)
  expect remark(tab).starts_with("A rested microbe flashes at a tap.")
  choose_rest(tab, 12)
  expect remark(tab).starts_with("With its flash, a microbe now takes 13 steps to recover.")
  place_beacon(tab, 20.0, 50.0)
  expect remark(tab).starts_with("A beacon taps itself on its beat")
  tab.click("Remove")
  expect remark(tab) == "Without a beacon, a colony's loops and patches can be seeded again."
  tab.click("Clear")
  choose(tab, "Earlier drawing 1")
  expect remark(tab).starts_with("This is one of your earlier drawings")
  tab.visit("/#tank=40-16264w")
  expect remark(tab).starts_with("This drawing came in a link.")
}
