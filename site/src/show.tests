import test_tabs { BrowserTab, wait }
import ./sketch { full_size_tank, microbe_near, stock }
import ./snapshot { Snapshot }
import ./stage { Stage }
import ./visitor {
  choose, choose_rest, draw_square, expect_flashes, figures, open_empty_page, open_still_page,
  place_beacon, saved_text, set_timing, sight_at, stroke, take_steps, tap,
}

with test_tabs

type Detour = undo_and_redo | clear | scene | earlier_drawing | link | other_tab | eraser | from_top

// Takes away the line that was drawn last, or paints it afresh, and leaves it as it was.
fn take_detour(tab: BrowserTab, detour: Detour) {
  saved = tab.stored(:local, "drawing") else panic("the line was saved")
  match detour {
    :undo_and_redo => for button in ["Undo", "Redo"] { tab.click(button) }
    :clear => for button in ["Clear", "Undo"] { tab.click(button) }
    :scene => {
      choose(tab, "Rose window")
      tab.click("Undo")
    }
    :earlier_drawing => {
      tab.click("Clear")
      choose(tab, "Earlier drawing 1")
    }
    :link => {
      tab.visit("/#tank=4-16264w")
      wait(200ms)
      expect sight_at(tab, 40.0, 80.0) == :water
      tab.click("Undo")
    }
    :other_tab => {
      tab.store(:local, "drawing", `"4-16264w"`)
      wait(400ms)
      expect sight_at(tab, 40.0, 80.0) == :water
      tab.store(:local, "drawing", saved)
    }
    :eraser => {
      tab.click("Eraser")
      tap(tab, 40.0, 80.0)
      tab.click("Thread")
      stroke(tab, [(20.0, 80.0), (70.0, 80.0)])
    }
    :from_top => tab.click("From the top")
  }

  wait(400ms)
}

// Some detours hush the tank. The count is lowered first so that a hush can't pass for the rest.
test "a microbe's rest outlasts every way of replacing the drawing" {
  set_time_limit(4m)
  tab = open_empty_page()
  stroke(tab, [(20.0, 80.0), (70.0, 80.0)])
  tab.click("Pause")
  tap(tab, 40.0, 80.0)
  expect sight_at(tab, 40.0, 80.0) == :light
  choose_rest(tab, 4)
  take_detour(tab, each(Detour.all))
  for _ in 0..8 { tab.click("One step") }
  tap(tab, 40.0, 80.0)
  expect sight_at(tab, 40.0, 80.0) == :microbe
  tab.click("One step")
  tap(tab, 40.0, 80.0)
  expect sight_at(tab, 40.0, 80.0) == :light
}

test "a line that's drawn where another was shining is dark" {
  set_time_limit(2m)
  tab = open_empty_page()
  stroke(tab, [(20.0, 80.0), (70.0, 80.0)])
  tab.click("Pause")
  tap(tab, 40.0, 80.0)
  for _ in 0..each(0, 1) { tab.click("One step") }
  expect sight_at(tab, 40.0, 80.0) == :light
  tab.click("Clear")
  stroke(tab, [(20.0, 80.0), (70.0, 80.0)])
  expect sight_at(tab, 40.0, 80.0) == :microbe
}

test "a long rest is served in full when an earlier drawing brings a shorter count" {
  set_time_limit(2m)
  tab = open_still_page()
  choose_rest(tab, 4)
  stroke(tab, [(20.0, 80.0), (70.0, 80.0)])
  tab.click("Clear")
  choose_rest(tab, 20)
  for _ in 0..5 { tab.click("One step") }
  stroke(tab, [(20.0, 80.0), (70.0, 80.0)])
  tap(tab, 40.0, 80.0)
  expect sight_at(tab, 40.0, 80.0) == :light
  choose(tab, "Earlier drawing 1")
  expect saved_text(tab).starts_with("4-")
  for _ in 0..20 { tab.click("One step") }
  tap(tab, 40.0, 80.0)
  expect sight_at(tab, 40.0, 80.0) == :microbe
  tab.click("One step")
  tap(tab, 40.0, 80.0)
  expect sight_at(tab, 40.0, 80.0) == :light
}

test "the tests' Stage lights a loop and a beacon in the same steps as the page" {
  set_time_limit(4m)
  tab = open_still_page()
  draw_square(tab, 20.0, 20.0, 30.0)
  stroke(tab, [(20.0, 80.0), (80.0, 80.0)])
  place_beacon(tab, 20.0, 80.0)
  set_timing(tab, 24, 5)
  tab.reload()
  var stage = Stage { tank: full_size_tank() }
  saved = Snapshot.decode(saved_text(tab), stage.tank.cells.size) else panic("it was saved")
  stock(edit stage.tank, saved.drawing)
  stage.survey()

  // The second show has to wait for the first one's rests.
  for lead_in_steps in [0, 8] {
    expect stage.start_from_top() == lead_in_steps
    var flashes = List<(Int, F64, F64)>()
    for count, lit in stage.record(40) {
      for (x, y) in [(50.0, 35.0), (20.0, 80.0)] {
        if lit.has(microbe_near(stage.tank, x, y)) { flashes.push((count, x, y)) }
      }
    }

    expect flashes.size == 3
    expect_flashes(tab, flashes)
    take_steps(tab, 40 - flashes[2].0)
    expect figures(tab) == stage.figures()
    tab.press("r")
  }
}
