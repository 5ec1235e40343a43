// The page in a window that's too low for all of its controls.
import test_tabs { BrowserTab, css, open_blank_tab, role, wait }
import ./visitor { canvas, draw_square, is_within, saved_text }

with test_tabs

// The square makes the remark a long one.
fn open_touch_page() -> BrowserTab {
  tab = open_blank_tab()
  tab.add_touch_screen()
  tab.resize(1000, 720)
  tab.set_frame_rate(5)
  tab.set_reduced_motion(true)
  tab.visit("/")
  tab.click("Clear")
  draw_square(tab, 20.0, 20.0, 30.0)
  tab
}

fn expect_nothing_covered(tab: BrowserTab) {
  boxes = tab.bounding_boxes(css("button, .remark, .census li"))
  for box in boxes { expect boxes.filter(other => other.overlaps(box)) == [box] }
}

test "on a small phone on its side, each button can be tapped, and a drag still paints" {
  set_time_limit(4m)
  (width, height) = each((640, 260), (568, 230), (844, 290))
  tab = open_touch_page()
  square = saved_text(tab)
  tab.resize(width, height)
  expect_nothing_covered(tab)
  for (button, item) in [("Scenes", "Orchard"), ("Share", "Copy a link")] {
    tab.tap(button)
    expect tab.is_visible(role(:menuitem, item))
    tab.press("escape")
  }

  expect tab.attribute("Thread", "aria-pressed") == "true"
  places = tab.bounding_boxes(css("button, canvas"))
  tab.finger_down(canvas(), 200.0, 170.0)
  tab.finger_move(canvas(), 200.0, 20.0)
  tab.finger_up()
  wait(400ms)
  expect saved_text(tab) != square and tab.bounding_boxes(css("button, canvas")) == places
  tab.scroll_by(css(".masthead"), 0.0, 500.0)
  wait(400ms)
  expect is_within(tab.bounding_box("Clear"), width, height)
  tab.tap("Clear")
  expect saved_text(tab) == "8-16264w"
}
