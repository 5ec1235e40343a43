import test_tabs { css, wait }
import ./brush { Brush }
import ./visitor {
  canvas, draw_square, figures, open_empty_page, open_page, open_still_page, remark, saved_text,
  scale_of, shows_loops, sight_at, stroke, take_steps, tap, toggle_seeding, watch,
}

with test_tabs

test "a tap does nothing until a microbe has rested for as many steps as the slider says" {
  set_time_limit(2m)
  tab = open_empty_page()
  stroke(tab, [(20.0, 80.0), (70.0, 80.0)])
  tab.click("Tune")
  tab.type("Rest", "12")
  expect tab.texts(css("output")) == ["12 steps", "24 steps a second"]
  expect tab.is_visible("A loop needs at least 14 steps to keep a pulse.")
  tab.press("escape")
  tab.click("Pause")
  tap(tab, 40.0, 80.0)
  expect sight_at(tab, 40.0, 80.0) == :light
  take_steps(tab, 12)
  tap(tab, 40.0, 80.0)
  expect sight_at(tab, 40.0, 80.0) == :microbe
  take_steps(tab, 1)
  tap(tab, 40.0, 80.0)
  expect sight_at(tab, 40.0, 80.0) == :light
  wait(3s)
  expect sight_at(tab, 40.0, 80.0) == :light and tab.is_visible("Play")
}

test "the light travels at the speed that the slider says" {
  set_time_limit(2m)
  tab = open_empty_page()
  stroke(tab, [(20.0, 80.0), (70.0, 80.0)])
  tab.click("Tune")
  tab.type("Speed", "5")
  tab.press("escape")

  // These are about 16 microbes apart.
  tap(tab, 20.0, 80.0)
  expect not watch(tab, 40.0, 80.0, 2).has(:light)
  expect watch(tab, 40.0, 80.0, 2).has(:light)
}

test "with seeding off, a hushed loop stays dark, and a tap's two waves cancel" {
  set_time_limit(2m)
  tab = open_empty_page()
  draw_square(tab, 30.0, 70.0, 15.0)
  toggle_seeding(tab)
  expect watch(tab, 38.0, 85.0, 3).has(:light)
  tab.click("Hush")
  wait(600ms)
  tap(tab, 38.0, 70.0)
  expect watch(tab, 38.0, 85.0, 2).has(:light)
  expect not watch(tab, 38.0, 85.0, 3).has(:light)
}

test "the show waits for Play on a device that asks for less motion" {
  set_time_limit(2m)
  expect open_page(is_paused: true).is_visible("Play")
}

test "the click that closes Tune doesn't erase, and the next one does" {
  set_time_limit(2m)
  tab = open_still_page()
  draw_square(tab, 20.0, 20.0, 30.0)
  square = saved_text(tab)
  for button in ["Eraser", "Tune"] { tab.click(button) }
  tap(tab, 35.0, 20.0)
  expect not tab.is_visible("Rest") and saved_text(tab) == square and shows_loops(tab, 1)
  tap(tab, 35.0, 20.0)
  expect saved_text(tab) != square and figures(tab).is_empty()
}

type Press = click | drag | touch | touch_drag

// It begins on the top side of the square, and a drag leads away from there.
fn press_tank(tab: test_tabs.BrowserTab, press: Press) {
  scale = scale_of(tab)
  match press {
    :click => tap(tab, 35.0, 20.0)
    :drag => stroke(tab, [(35.0, 20.0), (35.0, 10.0), (60.0, 10.0)])
    :touch | :touch_drag => {
      tab.finger_down(canvas(), 35.0 * scale, 20.0 * scale)
      if press == :touch_drag { tab.finger_move(canvas(), 35.0 * scale, 5.0 * scale) }
      tab.finger_up()
      wait(200ms)
    }
  }
}

// Using any tool would change the remark, the saved drawing or the light.
test "a press on the tank only closes Tune, with any tool, and the next one works" {
  set_time_limit(8m)
  brush = each(Brush.all)
  tab = open_still_page()
  draw_square(tab, 20.0, 20.0, 30.0)
  tab.click("From the top")
  tab.click(brush.label)
  before = (saved_text(tab), remark(tab))
  for press in Press.all {
    tab.click("Tune")
    expect tab.attribute("Tune", "aria-expanded") == "true"
    press_tank(tab, press)
    expect tab.attribute("Tune", "aria-expanded") == "false"
    expect (saved_text(tab), remark(tab)) == before and sight_at(tab, 35.0, 20.0) == :microbe
  }

  press_tank(tab, :click)
  expect remark(tab) != before.1
}
