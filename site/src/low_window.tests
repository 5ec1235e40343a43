// The page in a window that's too low for all of its controls.
import test_tabs { BrowserTab, css, role, wait }
import ./visitor {
  canvas, choose, choose_rest, draw_square, figures, is_within, open_page, place_beacon, remark,
  saved_text,
}

with test_tabs

// The square makes the remark a long one.
fn open_square_on_phone() -> BrowserTab {
  tab = open_page(is_paused: true, has_touch_screen: true)
  tab.click("Clear")
  draw_square(tab, 20.0, 20.0, 30.0)
  tab
}

fn expect_nothing_covered(tab: BrowserTab) {
  boxes = tab.bounding_boxes(css("button, .remark, .census li"))
  for box in boxes { expect boxes.filter(other => other.overlaps(box)) == [box] }
}

test "on a small phone on its side, each button can be tapped, and a drag still paints" {
  set_time_limit(4m)
  (width, height) = each((640, 260), (568, 230), (844, 290))
  tab = open_square_on_phone()
  square = saved_text(tab)
  tab.resize(width, height)
  expect_nothing_covered(tab)
  for (button, item) in [("Scenes", "Orchard"), ("Share", "Copy a link")] {
    tab.tap(button)
    expect tab.is_visible(role(:menuitem, item))
    tab.press("escape")
  }

  expect tab.attribute("Thread", "aria-pressed") == "true"
  places = tab.bounding_boxes(css("button, canvas"))
  tab.finger_down(canvas(), 200.0, 170.0)
  tab.finger_move(canvas(), 200.0, 20.0)
  tab.finger_up()
  wait(400ms)
  expect saved_text(tab) != square and tab.bounding_boxes(css("button, canvas")) == places
  tab.scroll_by(css(".masthead"), 0.0, 500.0)
  wait(400ms)
  expect is_within(tab.bounding_box("Clear"), width, height)
  tab.tap("Clear")
  expect saved_text(tab) == "8-16264w"
}

// The remark about a short loop is the longest, and there are never more than four figures.
test "in any window from 560 by 220, nothing is covered, and all can be scrolled to" {
  set_time_limit(8m)
  tab = open_square_on_phone()
  choose(tab, "Jellyfish")
  choose_rest(tab, 30)
  place_beacon(tab, 30.0, 11.0)
  tab.click("Thread")
  draw_square(tab, 70.0, 100.0, 6.0)
  expect figures(tab).size == 4 and remark(tab).starts_with("That loop takes only")
  width = each(560, 721, 1041)
  for height in [220, 250, 280, 310, 330, 350, 351, 390, 480, 481, 600] {
    tab.resize(width, height)
    var seen = Set<Int>(), count = 0
    for distance in [-500.0, 500.0] {
      tab.scroll_by(css(".remark"), 0.0, distance)
      wait(200ms)
      expect_nothing_covered(tab)
      expect is_within(tab.bounding_box(canvas()), width, height)
      boxes = tab.bounding_boxes(css("button, .remark, .census li"))
      count = boxes.size
      for i, box in boxes {
        if is_within(box, width, height) { seen.add(i) }
      }
    }

    expect (height, seen.size) == (height, count)
  }
}

// A message doesn't scroll with the page, so it has to fit.
test "in a low window, a message can be dismissed and covers no button, beside a beacon's panel" {
  set_time_limit(4m)
  (width, height) = each((560, 220), (844, 290))
  tab = open_square_on_phone()
  draw_square(tab, 140.0, 20.0, 30.0)
  tab.resize(width, height)
  tab.set_storage_full(true)
  place_beacon(tab, each(20.0, 140.0), 30.0)
  tab.visit("/#tank=8-12")
  wait(400ms)
  expect_nothing_covered(tab)
  buttons = tab.bounding_boxes("Dismiss")
  expect buttons.size == 2 and buttons.all(box => is_within(box, width, height))
  for message in tab.bounding_boxes(css(".toast, #notices")) {
    expect tab.bounding_boxes(css("button, input")).count(box => box.overlaps(message)) == 1
  }
}
