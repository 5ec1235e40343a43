// Beacons, as a visitor meets them.
import test_tabs { becomes_true, css, wait }
import ./visitor {
  draw_square, expect_flashes, figures, open_still_page, place_beacon, remark, saved_text,
  set_timing, sight_at, stroke, take_steps, tap, toggle_seeding,
}

with test_tabs

test "a beacon lights its own line on each beat, and the tool paints nothing" {
  set_time_limit(4m)
  tab = open_still_page()
  for y in [50.0, 60.0] { stroke(tab, [(20.0, y), (80.0, y)]) }
  tab.press("5")
  expect tab.attribute("Beacon", "aria-pressed") == "true"
  tap(tab, 20.0, 50.0)
  expect figures(tab) == ["1 beacon"] and tab.count(css(".beacon")) == 1
  saved = saved_text(tab)
  tap(tab, 150.0, 90.0)
  expect remark(tab).starts_with("There's no microbe there")
  stroke(tab, [(100.0, 80.0), (130.0, 80.0), (130.0, 100.0), (100.0, 82.0)])
  expect saved_text(tab) == saved and sight_at(tab, 115.0, 80.0) == :water
  expect_flashes(tab, [(48, 20.0, 50.0), (96, 20.0, 50.0), (144, 20.0, 50.0)])
  expect sight_at(tab, 20.0, 60.0) == :microbe
}

test "a tap picks a beacon in reach before a nearer microbe, which is no change and no hush" {
  set_time_limit(2m)
  tab = open_still_page()
  stroke(tab, [(20.0, 50.0), (80.0, 50.0)])
  place_beacon(tab, 20.0, 50.0)
  take_steps(tab, 45)
  tap(tab, 22.5, 50.0)
  expect figures(tab) == ["1 beacon"]
  expect_flashes(tab, [(48, 20.0, 50.0)], from: 45)
  tap(tab, 26.0, 50.0)
  expect figures(tab) == ["2 beacons"]
  for _ in 0..2 { tab.click("Undo") }
  expect figures(tab).is_empty() and sight_at(tab, 70.0, 50.0) == :microbe
}

test "a beacon takes over its own loop, and gives it back when it's erased" {
  set_time_limit(4m)
  tab = open_still_page()
  draw_square(tab, 20.0, 20.0, 30.0)
  draw_square(tab, 80.0, 20.0, 20.0)
  take_steps(tab, 20)
  expect figures(tab) == ["2 loops circling"]
  place_beacon(tab, 35.0, 20.0)
  with_beacon = saved_text(tab)
  for _ in 0..12 {
    expect figures(tab) == ["1 loop circling", "1 beacon"]
    tab.press(".")
  }

  tab.click("Coral")
  stroke(tab, [(30.0, 20.0), (40.0, 20.0)])
  expect saved_text(tab) != with_beacon and figures(tab) == ["1 loop circling", "1 beacon"]
  tab.click("Undo")
  tab.click("Eraser")
  tap(tab, 35.0, 20.0)
  tab.click("Lagoon")
  stroke(tab, [(30.0, 20.0), (40.0, 20.0)])
  tab.click("Play")
  expect becomes_true(5s, () => figures(tab) == ["2 loops circling"])

  // This takes the pulse well clear of the eraser's gap, which would otherwise end it.
  wait(1s)
  tab.click("Pause")
  for _ in 0..2 { tab.click("Undo") }
  expect saved_text(tab) == with_beacon and figures(tab) == ["1 loop circling", "1 beacon"]

  // The figures would count a pulse that was still there, as soon as the beacon had gone.
  place_beacon(tab, 35.0, 20.0)
  tab.click("Remove")
  expect figures(tab) == ["1 of 2 loops circling"]
}

test "with a symmetry, each copy of a tap places a beacon, or none does if they wouldn't all fit" {
  set_time_limit(2m)
  tab = open_still_page()
  tab.click("Symmetry")
  tab.click("Snowflake")
  stroke(tab, [(104.0, 36.0), (112.0, 6.0)])
  place_beacon(tab, 112.0, 6.0)
  expect figures(tab) == ["12 beacons"]
  tab.click("Undo")
  expect figures(tab).is_empty()
  for i, count in [12, 24, 36, 48, 60, 60] {
    tap(tab, 112.0 - 1.6 * F64(i), 6.0 + 6.0 * F64(i))
    expect figures(tab) == ["{count} beacons"]
    expect remark(tab).starts_with("The tank holds 64 beacons") == (i == 5)
  }
}

test "a beacon waits for Play, goes on with the seeding off, and is held by a hush" {
  set_time_limit(2m)
  tab = open_still_page()
  toggle_seeding(tab)
  stroke(tab, [(20.0, 50.0), (80.0, 50.0)])
  place_beacon(tab, 20.0, 50.0)
  set_timing(tab, 12, 0)
  wait(2s)
  expect_flashes(tab, [(12, 20.0, 50.0)])
  take_steps(tab, 10)
  tab.click("Hush")
  take_steps(tab, 2)
  expect sight_at(tab, 20.0, 50.0) == :microbe
  expect_flashes(tab, [(36, 20.0, 50.0)], from: 24)
}

test "a new beacon puts out a wave that's already running along its line" {
  set_time_limit(4m)
  has_beacon = each(true, false)
  tab = open_still_page()
  stroke(tab, [(20.0, 50.0), (80.0, 50.0)])
  tap(tab, 50.0, 50.0)
  take_steps(tab, 5)
  if has_beacon { place_beacon(tab, 20.0, 50.0) }
  var is_reached = false
  for _ in 0..32 {
    take_steps(tab, 1)
    if sight_at(tab, 78.0, 50.0) == :light { is_reached = true }
  }

  expect is_reached == not has_beacon
}
