import test_tabs { BoundingBox, BrowserTab, css, wait }
import ./visitor { Sight, canvas, open_page, open_still_page, save_elsewhere, sight_at, watch }

with test_tabs

test "the page opens on a scene that lights up by itself" {
  set_time_limit(2m)
  tab = open_page()
  expect sight_at(tab, 70.0, 105.0) == :water

  // This is the top of the large bubble.
  expect watch(tab, 30.0, 11.0, 5) == Set.of([Sight.microbe, :light])
}

test "the sound is off until it's asked for, and the show goes on while it plays" {
  set_time_limit(2m)
  tab = open_page()
  expect tab.attribute("Sound", "aria-pressed") == "false"
  tab.click("Sound")
  expect tab.attribute("Sound", "aria-pressed") == "true"
  expect watch(tab, 30.0, 11.0, 5).has(:light)
}

test "the tank and its controls fit a small phone, whichever way up it's held" {
  set_time_limit(2m)
  tab = open_page()
  for (width, height) in [(360, 640), (640, 360)] {
    tab.resize(width, height)
    tank = tab.bounding_box(css("canvas"))
    expect max(tank.width, tank.height) > 400.0
    for box in tab.bounding_boxes(css("button")) {
      expect box.x >= 0.0 and box.x + box.width <= F64(width) and box.y + box.height <= F64(height)
      expect not box.overlaps(tank)
    }
  }
}

test "the page stands up to being used at random" {
  set_time_limit(4m)
  open_page().run_random_steps(30)
}

// With the panel open at either end of the tank, its controls have to be left clear too.
test "a message covers no control but its own, in any window" {
  set_time_limit(4m)
  (width, height) = each((1300, 850), (390, 800), (844, 390))
  tab = open_still_page()
  save_elsewhere(tab, "8-16264a")
  tab.resize(width, height)
  tab.click("Beacon")
  tank = tab.bounding_box(canvas())
  for share in [none, some(0.4), some(0.6)] {
    if share is some(place) {
      tab.point_at(canvas(), place * tank.width, place * tank.height)
      tab.pointer_down()
      tab.pointer_up()
      tab.type("Beat", "6")
    }

    tab.visit("/#tank=8-12")
    wait(400ms)
    expect covered_by(tab, css(".toast")) == [tab.bounding_box("Dismiss")]
    tab.click("Dismiss")
    tab.back()
  }

  tab.set_storage_full(true)
  tab.click("Clear")
  expect covered_by(tab, css("#notices")) == [tab.bounding_box("Dismiss")]
}

fn covered_by(tab: BrowserTab, message: Str) -> List<BoundingBox> {
  box = tab.bounding_box(message)
  tab.bounding_boxes(css("button, input")).filter(control => control.overlaps(box))
}
