// Checks that nothing is covered or out of reach, in windows of many sizes.
import test_tabs { BoundingBox, BrowserTab, css, role, wait }
import ./visitor {
  beacon_panel, canvas, choose, choose_rest, draw_square, figures, is_within, open_page,
  open_still_page, place_beacon, remark, save_elsewhere, saved_text, shows_loops, stroke,
  take_steps,
}

with test_tabs

fn expect_nothing_covered(tab: BrowserTab) {
  boxes = tab.bounding_boxes(css("button, .remark, .census li"))
  for box in boxes { expect boxes.filter(other => other.overlaps(box)) == [box] }
}

fn controls_under(tab: BrowserTab, message: BoundingBox) -> List<BoundingBox> {
  tab.bounding_boxes(css("button, input")).filter(control => control.overlaps(message))
}

// Taps at a share of the tank's width and of its height, whichever way up it stands.
fn tap_share(tab: BrowserTab, x: F64, y: F64) {
  tank = tab.bounding_box(canvas())
  tab.point_at(canvas(), x * tank.width, y * tank.height)
  tab.pointer_down()
  tab.pointer_up()
}

test "the tank and its controls fit a small phone, whichever way up it's held" {
  set_time_limit(2m)
  tab = open_page()
  for (width, height) in [(360, 640), (640, 360)] {
    tab.resize(width, height)
    tank = tab.bounding_box(css("canvas"))
    expect max(tank.width, tank.height) > 400.0
    for box in tab.bounding_boxes(css("button")) {
      expect is_within(box, width, height) and not box.overlaps(tank)
    }
  }
}

test "From the top is beside Hush, and every button is clear of the others and the figures" {
  set_time_limit(2m)
  tab = open_still_page()
  draw_square(tab, 20.0, 20.0, 30.0)
  for (width, height) in [(1300, 850), (390, 800), (844, 390)] {
    tab.resize(width, height)
    (hush, button) = (tab.bounding_box("Hush"), tab.bounding_box("From the top"))
    expect button.y == hush.y and 0.0 < button.x - hush.x < hush.width + 4.0
    expect_nothing_covered(tab)
    expect tab.bounding_boxes(css("button, .census li")).all(box => is_within(box, width, height))
    take_steps(tab, 10)
    expect figures(tab) == ["1 loop circling"]
    tab.click("From the top")
    expect shows_loops(tab, 1)
  }
}

test "all four figures fit a phone, whichever way up it's held" {
  set_time_limit(2m)
  tab = open_still_page()
  choose(tab, "Jellyfish")
  choose_rest(tab, 30)
  stroke(tab, [(70.0, 105.0), (100.0, 105.0)])
  place_beacon(tab, 70.0, 105.0)
  expect figures(tab).size == 4
  for (width, height) in [(390, 800), (360, 640), (844, 390)] {
    tab.resize(width, height)
    for figure in tab.bounding_boxes(css(".census li")) {
      expect is_within(figure, width, height) and figure.height < 20.0
      expect tab.bounding_boxes(css(".tools, .beacon-panel")).all(box => not box.overlaps(figure))
    }
  }
}

// A broad patch and two loops, of which one is too short at this count, give all three figures.
test "the Tune panel leaves the figures in view, in a window of any shape" {
  set_time_limit(4m)
  tab = open_still_page()
  draw_square(tab, 20.0, 20.0, 30.0)
  draw_square(tab, 70.0, 20.0, 6.0)
  tab.click("Patch")
  stroke(tab, [(120.0, 50.0), (150.0, 50.0), (150.0, 60.0), (120.0, 60.0)])
  choose_rest(tab, 30)
  expect figures(tab).size == 3
  for (width, height) in [
    (1300, 850), (390, 800), (844, 390), (1000, 720), (700, 500), (320, 568), (568, 320),
    (480, 320),
  ] {
    // The panel is open while the window changes, and is then opened afresh.
    tab.click("Tune")
    tab.resize(width, height)
    for _ in 0..2 {
      wait(200ms)
      panel = tab.bounding_box(role(:dialog, "Tuning"))
      expect is_within(panel, width, height) and panel.height > 200.0
      for figure in tab.bounding_boxes(css(".census li")) {
        expect is_within(figure, width, height) and not figure.overlaps(panel)
      }

      tab.press("escape")
      tab.click("Tune")
    }

    tab.press("escape")
  }
}

test "in any window, every tool can be reached, and the panel is clear of its beacon and the figures" {
  set_time_limit(4m)
  (width, height) = each((1300, 850), (390, 800), (844, 390))
  tab = open_still_page()

  // The tank is full of microbes.
  tab.visit("/#tank=40-16264a")
  tab.resize(width, height)
  for tool in ["Thread", "Ribbon", "Patch", "Eraser", "Beacon"] {
    expect is_within(tab.bounding_box(tool), width, height)
    tab.click(tool)
  }

  for (x, y) in [(0.1, 0.1), (0.9, 0.1), (0.1, 0.9), (0.9, 0.9), (0.49, 0.49), (0.51, 0.51)] {
    tap_share(tab, x, y)

    // With its warning, the panel is at its largest.
    tab.type("Beat", "6")
    box = tab.bounding_box(beacon_panel())
    expect is_within(box, width, height) and not box.overlaps(tab.bounding_box(css(".picked")))
    expect not box.overlaps(tab.bounding_box(css(".census li")))
    expect tab.bounding_box(css(".warning")).y + tab.bounding_box(css(".warning")).height
      < box.y + box.height
    tab.click("Remove")
  }
}

// With the panel open at either end of the tank, its controls have to be left clear too.
test "a message covers no control but its own, in any window" {
  set_time_limit(4m)
  (width, height) = each((1300, 850), (390, 800), (844, 390))
  tab = open_still_page()
  save_elsewhere(tab, "8-16264a")
  tab.resize(width, height)
  tab.click("Beacon")
  for share in [none, some(0.4), some(0.6)] {
    if share is some(place) {
      tap_share(tab, place, place)
      tab.type("Beat", "6")
    }

    tab.visit("/#tank=8-12")
    wait(400ms)
    expect controls_under(tab, tab.bounding_box(css(".toast"))) == [tab.bounding_box("Dismiss")]
    tab.click("Dismiss")
    tab.back()
  }

  tab.set_storage_full(true)
  tab.click("Clear")
  expect controls_under(tab, tab.bounding_box(css("#notices"))) == [tab.bounding_box("Dismiss")]
}

// The tests from here on are in windows that are too low for all of the controls. The square makes
// the remark a long one.
fn open_square_on_phone() -> BrowserTab {
  tab = open_page(is_paused: true, has_touch_screen: true)
  tab.click("Clear")
  draw_square(tab, 20.0, 20.0, 30.0)
  tab
}

test "on a small phone on its side, each button can be tapped, and a drag still paints" {
  set_time_limit(4m)
  (width, height) = each((640, 260), (568, 230), (844, 290))
  tab = open_square_on_phone()
  square = saved_text(tab)
  tab.resize(width, height)
  expect_nothing_covered(tab)
  for (button, item) in [("Scenes", "Orchard"), ("Share", "Copy a link")] {
    tab.tap(button)
    expect tab.is_visible(role(:menuitem, item))
    tab.press("escape")
  }

  expect tab.attribute("Thread", "aria-pressed") == "true"
  places = tab.bounding_boxes(css("button, canvas"))
  tab.finger_down(canvas(), 200.0, 170.0)
  tab.finger_move(canvas(), 200.0, 20.0)
  tab.finger_up()
  wait(400ms)
  expect saved_text(tab) != square and tab.bounding_boxes(css("button, canvas")) == places
  tab.scroll_by(css(".masthead"), 0.0, 500.0)
  wait(400ms)
  expect is_within(tab.bounding_box("Clear"), width, height)
  tab.tap("Clear")
  expect saved_text(tab) == "8-16264w"
}

// The remark about a short loop is the longest, and there are never more than four figures.
test "in any window from 560 by 220, nothing is covered, and all can be scrolled to" {
  set_time_limit(8m)
  tab = open_square_on_phone()
  choose(tab, "Jellyfish")
  choose_rest(tab, 30)
  place_beacon(tab, 30.0, 11.0)
  tab.click("Thread")
  draw_square(tab, 70.0, 100.0, 6.0)
  expect figures(tab).size == 4 and remark(tab).starts_with("That loop takes only")
  width = each(560, 721, 1041)
  for height in [220, 250, 280, 310, 330, 350, 351, 390, 480, 481, 600] {
    tab.resize(width, height)
    var seen = Set<Int>(), count = 0
    for distance in [-500.0, 500.0] {
      tab.scroll_by(css(".remark"), 0.0, distance)
      wait(200ms)
      expect_nothing_covered(tab)
      expect is_within(tab.bounding_box(canvas()), width, height)
      boxes = tab.bounding_boxes(css("button, .remark, .census li"))
      count = boxes.size
      for i, box in boxes {
        if is_within(box, width, height) { seen.add(i) }
      }
    }

    expect (height, seen.size) == (height, count)
  }
}

// A message doesn't scroll with the page, so it has to fit.
test "in a low window, a message can be dismissed and covers no button, beside a beacon's panel" {
  set_time_limit(4m)
  (width, height) = each((560, 220), (844, 290))
  tab = open_square_on_phone()
  draw_square(tab, 140.0, 20.0, 30.0)
  tab.resize(width, height)
  tab.set_storage_full(true)
  place_beacon(tab, each(20.0, 140.0), 30.0)
  tab.visit("/#tank=8-12")
  wait(400ms)
  expect_nothing_covered(tab)
  buttons = tab.bounding_boxes("Dismiss")
  expect buttons.size == 2 and buttons.all(box => is_within(box, width, height))
  for message in tab.bounding_boxes(css(".toast, #notices")) {
    expect controls_under(tab, message).size == 1
  }
}
