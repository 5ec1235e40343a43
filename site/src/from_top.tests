// Playing the show from the top, as a visitor meets it.
import test_tabs { BrowserTab, css, wait }
import ./visitor {
  Sight, canvas, choose, choose_rest, color_near, draw_square, draw_staggered_lines, expect_flashes,
  figures, open_page, open_still_page, open_with_beacon, place_beacon, save_elsewhere, saved_text,
  scale_of, set_timing, shows_loops, sight_at, stroke, take_steps, tap, toggle_seeding,
}

with test_tabs

fn press_from_top(tab: BrowserTab) {
  tab.click("From the top")
  wait(200ms)
}

fn left_ends(tab: BrowserTab) -> List<Sight> { [40.0, 50.0, 60.0].map(y => sight_at(tab, 20.0, y)) }

// With no steps taken, the beacons' colonies are still hushed from their placing.
test "a beacon with Delay 0 flashes at the press, the others follow, and the show stays paused" {
  set_time_limit(4m)
  tab = open_still_page()
  draw_staggered_lines(tab)
  take_steps(tab, each(15, 0))
  expect left_ends(tab) == [:microbe, :microbe, :microbe]
  press_from_top(tab)
  expect left_ends(tab) == [:light, :microbe, :microbe] and tab.is_visible("Play")
  expect_flashes(tab, [(20, 20.0, 50.0), (40, 20.0, 60.0), (60, 20.0, 40.0)])
}

test "a beacon that has just flashed rests before the show starts, and the others wait with it" {
  set_time_limit(4m)
  tab = open_still_page()
  draw_staggered_lines(tab)
  tab.click("Sound")
  press_from_top(tab)
  take_steps(tab, 2)

  // Pressing again doesn't add to the wait.
  for _ in 0..2 { press_from_top(tab) }
  for _ in 0..8 {
    expect left_ends(tab) == [:microbe, :microbe, :microbe]
    take_steps(tab, 1)
  }

  expect left_ends(tab) == [:light, :microbe, :microbe]
  expect_flashes(tab, [(20, 20.0, 50.0), (40, 20.0, 60.0)])
}

// The beacon has Delay 15. The far end's neighbor glows brightly enough to pass for it, so this
// looks for the flash's core.
fn expect_crossing(tab: BrowserTab) {
  expect_flashes(tab, [(15, 20.0, 50.0)])
  take_steps(tab, 55)
  expect color_near(tab, 80.0, 50.0).g < 200
  take_steps(tab, 1)
  expect color_near(tab, 80.0, 50.0).g == 255
}

test "R starts the count again, and a beacon that's placed afterwards goes by it too" {
  set_time_limit(6m)
  tab = open_with_beacon(timing: (240, 15))
  expect_crossing(tab)
  take_steps(tab, 29)
  tab.press("r")
  expect_crossing(tab)
  tab.click("Thread")
  stroke(tab, [(20.0, 60.0), (80.0, 60.0)])
  place_beacon(tab, 20.0, 60.0)
  expect_flashes(tab, [(96, 20.0, 60.0), (255, 20.0, 50.0)], from: 71)
}

test "painting, Undo, Redo, Hush, tuning and setting a beacon leave the count running" {
  set_time_limit(6m)
  tab = open_with_beacon(timing: (240, 15))
  take_steps(tab, 100)
  set_timing(tab, 240, 16)
  set_timing(tab, 240, 15)
  tab.click("Thread")
  stroke(tab, [(20.0, 60.0), (80.0, 60.0)])
  for button in ["Undo", "Redo", "Hush"] { tab.click(button) }
  choose_rest(tab, 10)
  expect_flashes(tab, [(255, 20.0, 50.0)], from: 100)
}

test "a loop is seeded afresh only if the seeding is on, and then just as after a reload" {
  set_time_limit(6m)
  tab = open_still_page()
  toggle_seeding(tab)
  draw_square(tab, 20.0, 20.0, 30.0)
  press_from_top(tab)
  take_steps(tab, 50)
  expect shows_loops(tab, 1) and sight_at(tab, 50.0, 35.0) == :microbe
  toggle_seeding(tab)
  for is_reloaded in [false, true] {
    if is_reloaded { tab.reload() } else { press_from_top(tab) }
    expect shows_loops(tab, 1)
    take_steps(tab, 1)
    expect figures(tab) == ["1 loop circling"]
    expect_flashes(tab, [(20, 50.0, 35.0), (119, 50.0, 35.0)], from: 1)
  }
}

// The show waits for 8 steps, and the light then takes its usual 20.
test "a loop that's circling is left to rest before it's seeded afresh" {
  set_time_limit(2m)
  tab = open_still_page()
  draw_square(tab, 20.0, 20.0, 30.0)
  take_steps(tab, 40)
  tab.press("r")
  expect_flashes(tab, [(28, 50.0, 35.0)])
}

// Takes this many steps, and returns those after which no loop is circling.
fn steps_with_no_pulse(tab: BrowserTab, steps: Int) -> List<Int> {
  var found = List<Int>()
  for step in 1..=steps {
    tab.press(".")
    if figures(tab)[0].starts_with("0 of") { found.push(step) }
  }

  found
}

fn from_to(first: Int, last: Int) -> List<Int> { List.filled_by(last - first + 1, i => first + i) }

test "a tight mesh has its one hush at the same count, after a reload and from the top" {
  set_time_limit(4m)
  tab = open_still_page()
  for i in 0..7 {
    place = 20.0 + 6.0 * F64(i)
    stroke(tab, [(place, 20.0), (place, 56.0)])
    stroke(tab, [(20.0, place), (56.0, place)])
  }

  tab.reload()
  expect steps_with_no_pulse(tab, 120) == from_to(90, 98)
  expect figures(tab) == ["19 of 36 loops circling"]
  tab.press("r")
  expect steps_with_no_pulse(tab, 130) == from_to(1, 8) + from_to(98, 106)
}

test "the button puts out the light, and isn't a change to one's own drawing or a link's" {
  set_time_limit(4m)
  tab = open_still_page()
  stroke(tab, [(20.0, 50.0), (80.0, 50.0)])
  line = saved_text(tab)
  tap(tab, 20.0, 50.0)
  take_steps(tab, 20)
  expect sight_at(tab, 41.0, 50.0) == :light
  press_from_top(tab)
  expect sight_at(tab, 41.0, 50.0) == :microbe

  // The far end would be lit at one of these looks, whenever the light came.
  for _ in 0..25 {
    take_steps(tab, 4)
    expect sight_at(tab, 80.0, 50.0) == :microbe
  }

  tab.click("Undo")
  press_from_top(tab)
  expect saved_text(tab) == "8-16264w" and tab.is_disabled("Undo")
  tab.click("Redo")
  tab.visit("/#tank=40-16264w")
  press_from_top(tab)
  expect saved_text(tab) == line and line.starts_with("8-") and tab.address() == "/#tank=40-16264w"
  expect tab.stored(:local, "earlier") is none and sight_at(tab, 41.0, 50.0) == :water
}

test "the button leaves the settings and another tab's show alone, and a playing show plays on" {
  set_time_limit(2m)
  (tab, other) = (open_still_page(), open_still_page())
  draw_square(tab, 20.0, 20.0, 30.0)
  choose_rest(tab, 12)
  take_steps(other, 1)
  tab.click("Tune")
  tab.type("Speed", "30")
  tab.press("escape")
  tab.click("Play")
  wait(1s)
  tab.click("From the top")
  expect shows_loops(tab, 1) and figures(other) == ["1 loop circling"]
  wait(1s)
  tab.click("Tune")
  expect figures(tab) == ["1 loop circling"]
  expect tab.texts(css("output")) == ["12 steps", "30 steps a second"]
}

type Opening = reload | broken_link | link_elsewhere | own_link_loaded | own_link | earlier_drawing

test "a reload, a link and an earlier drawing each start from the top" {
  set_time_limit(8m)
  var tab = open_still_page()
  draw_staggered_lines(tab)
  link = "/#tank={saved_text(tab)}"
  take_steps(tab, 3)
  opening = each(Opening.all)
  match opening {
    :reload => tab.reload()
    :link_elsewhere => tab = open_page(address: link, browser: "other", is_paused: true)
    :own_link => tab.visit(link)
    :own_link_loaded | :broken_link => {
      tab.visit(if opening == :broken_link { "/#tank=8-12" } else { link })
      tab.reload()
    }
    :earlier_drawing => {
      for button in ["Clear", "Undo"] { tab.click(button) }
      choose(tab, "Earlier drawing 1")
    }
  }

  wait(400ms)
  expect left_ends(tab) == [:light, :microbe, :microbe]
  expect_flashes(tab, [(20, 20.0, 50.0), (40, 20.0, 60.0)])
}

test "opening the link that's in the address starts it again, and Undo still leads home" {
  set_time_limit(2m)
  tab = open_still_page()
  draw_staggered_lines(tab)
  link = "/#tank={saved_text(tab)}"
  tab.click("Clear")
  for _ in 0..3 {
    tab.visit(link)
    wait(400ms)
    expect left_ends(tab) == [:light, :microbe, :microbe]
    expect_flashes(tab, [(20, 20.0, 50.0)])
  }

  tab.click("Undo")
  expect figures(tab).is_empty() and saved_text(tab) == "8-16264w"
}

// Where each of Lighthouses' beacons is, in the order h, e, l, l, o and the pond.
fn lighthouses(tab: BrowserTab) -> List<(F64, F64)> {
  tank = tab.bounding_box(canvas())
  scale = scale_of(tab)
  marks = tab.bounding_boxes(css(".beacon")).sorted_by(box => box.x)
  marks.map(
    box => ((box.x + box.width / 2.0 - tank.x) / scale, (box.y + box.height / 2.0 - tank.y) / scale)
  )
}

// This suits any species.
fn is_shining(tab: BrowserTab, place: (F64, F64)) -> Bool {
  color = color_near(tab, place.0, place.1)
  color.r + color.g + color.b > 550
}

test "Lighthouses spells hello from its h, when it's chosen, chosen again or reloaded" {
  set_time_limit(8m)
  tab = open_still_page()
  take_steps(tab, 30)
  for round in 0..3 {
    if round < 2 { choose(tab, "Lighthouses") } else { tab.reload() }
    wait(400ms)
    places = lighthouses(tab)
    expect places.map(place => is_shining(tab, place)) == [true, false, false, false, false, true]
    for letter in places[1..5] {
      take_steps(tab, 15)
      expect not is_shining(tab, letter)
      take_steps(tab, 1)
      expect is_shining(tab, letter)
    }

    // The pond's beacon flashed in step 60, and the next show would wait for it.
    take_steps(tab, 6)
  }
}

type Errand = clear | back | broken_link | other_tab

test "Clear, Back from a link, a broken link and another tab's drawing leave the count running" {
  set_time_limit(6m)
  tab = open_with_beacon(timing: (240, 25))
  line = saved_text(tab)
  errand = each(Errand.all)
  if errand == :back { tab.visit("/#tank=8-16264w") }
  take_steps(tab, 5)
  match errand {
    :clear => for button in ["Clear", "Undo"] { tab.click(button) }
    :back => tab.back()
    :broken_link => tab.visit("/#tank=8-12")
    :other_tab => for text in ["8-16264w", line] { save_elsewhere(tab, text) }
  }

  expect_flashes(tab, [(25, 20.0, 50.0)], from: 5)
}
