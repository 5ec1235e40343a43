import test_tabs { BrowserTab, css }
import ./visitor {
  beacon_panel, canvas, draw_staggered_lines, expect_flashes, figures, open_still_page,
  open_with_beacon, place_beacon, saved_text, set_timing, stroke, tap, timing_of,
}

with test_tabs

// The "beat.delay" of each beacon that's saved, from the top of the tank down.
fn saved_timings(tab: BrowserTab) -> List<Text> {
  saved_text(tab).split('-').list().filter_map(part => part.cut('.').1.map(it => Text(it)))
}

test "a Beat under Rest plus 2 is warned of, and skips beats" {
  set_time_limit(4m)
  (rest, beat, warns, steps) = each(
    (8, 10, false, List.filled_by(4, i => 10 + 10 * i)),
    (8, 9, true, List.filled_by(4, i => 9 + 18 * i)),
    (40, 12, true, List.filled_by(3, i => 48 + 48 * i)),
  )
  tab = open_with_beacon(rest: rest)
  expect timing_of(tab) == ("48", "0")
  tab.type("Beat", "{beat}")
  expect tab.has_text(beacon_panel(), "beats will be skipped") == warns
  expect_flashes(tab, steps.map(step => (step, 20.0, 50.0)))
}

test "Delays stagger beacons, a lower Beat pulls one down, and one Undo gives both back" {
  set_time_limit(4m)
  tab = open_still_page()
  draw_staggered_lines(tab)
  expect_flashes(tab, List.filled_by(6, i => (20 + 20 * i, 20.0, [50.0, 60.0, 40.0][i % 3])))
  tab.type("Beat", "30")
  expect timing_of(tab) == ("30", "29") and saved_timings(tab) == ["60.0", "60.20", "30.29"]
  tab.click("Undo")
  expect timing_of(tab) == ("60", "40") and tab.texts(css("output")) == ["60 steps", "40 steps"]
  tap(tab, 20.0, 50.0)
  expect timing_of(tab) == ("60", "20")
}

// Drags a slider through these shares of its length.
fn drag_slider(tab: BrowserTab, label: Str, shares: [F64]) {
  box = tab.bounding_box(label)
  for i, share in shares {
    tab.point_at(label, share * box.width, box.height / 2.0)
    if i == 0 { tab.pointer_down() }
  }

  tab.pointer_up()
}

test "a drag of a slider is one change, or none if it ends where it began, and so is a held key" {
  set_time_limit(2m)
  tab = open_with_beacon()
  drag_slider(tab, "Beat", [0.5, 0.7, 0.99])
  drag_slider(tab, "Delay", [0.5, 0.7, 0.99])
  drag_slider(tab, "Delay", [0.5, 0.2, 0.99])
  tab.key_down("left")
  for _ in 0..5 { tab.key_repeat("left") }
  tab.key_up("left")
  for timing in ["240.233", "240.239", "240.0", "48.0"] {
    expect saved_timings(tab) == [timing]
    tab.click("Undo")
  }

  expect figures(tab).is_empty() and tab.count(beacon_panel()) == 0
}

// A finger that lifts from the tank would end a stroke.
test "a held key is still one change if a finger is dragged over the tank meanwhile" {
  set_time_limit(2m)
  tab = open_with_beacon()
  tab.focus("Beat")
  tab.key_down("right")
  tab.finger_down(canvas(), 100.0, 400.0)
  tab.finger_move(canvas(), 200.0, 400.0)
  tab.finger_up()
  tab.key_repeat("right")
  tab.key_up("right")
  expect saved_timings(tab) == ["50.0"]
  tab.click("Undo")
  expect saved_timings(tab) == ["48.0"]
}

test "the panel sets or removes all the copies of a tap together, as one change" {
  set_time_limit(2m)
  tab = open_still_page()
  tab.click("Symmetry")
  tab.click("Snowflake")
  stroke(tab, [(104.0, 36.0), (112.0, 6.0)])
  place_beacon(tab, 112.0, 6.0)
  tab.type("Beat", "100")
  expect saved_timings(tab) == List.filled(12, "100.0") and tab.count(css(".beacon.picked")) == 12
  tab.click("Remove")
  expect figures(tab).is_empty() and tab.count(beacon_panel()) == 0
  for timings in [List.filled(12, Text("100.0")), List.filled(12, Text("48.0")), []] {
    tab.click("Undo")
    expect saved_timings(tab) == timings
  }
}

test "a beacon can be placed, set and removed with the keys alone" {
  set_time_limit(2m)
  tab = open_still_page()
  tab.focus(canvas())
  for key in ["shift+right", "shift+right", "5", "enter"] { tab.press(key) }
  expect figures(tab) == ["1 beacon"] and tab.is_focused("Beat")
  for key in ["right", "right", "tab", "right", "escape"] { tab.press(key) }
  expect saved_timings(tab) == ["50.1"]
    and tab.count(beacon_panel()) == 0
    and tab.is_focused(canvas())
  for key in ["enter", "shift+tab", "shift+tab"] { tab.press(key) }
  expect timing_of(tab) == ("50", "1") and tab.is_focused("Remove")
  tab.press("enter")
  expect figures(tab).is_empty() and tab.is_focused(canvas())
}

test "a tap that picks one beacon and makes its copy changes no timing until a slider is moved" {
  set_time_limit(2m)
  tab = open_still_page()
  stroke(tab, [(20.0, 50.0), (176.0, 50.0)])
  place_beacon(tab, 20.0, 50.0)
  set_timing(tab, 37, 5)
  for button in ["Symmetry", "Butterfly"] { tab.click(button) }
  tap(tab, 20.0, 50.0)
  expect timing_of(tab) == ("37", "5") and saved_timings(tab).sorted() == ["37.5", "48.0"]
  tab.type("Delay", "6")
  expect saved_timings(tab) == ["37.6", "37.6"]
  tab.click("Thread")
  expect tab.count(beacon_panel()) == 0
}
