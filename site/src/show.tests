import test_tabs { BrowserTab, wait }
import ./visitor {
  choose_rest, open_empty_page, open_still_page, saved_text, sight_at, stroke, tap,
}

with test_tabs

type Detour = undo_and_redo | clear | scene | earlier_drawing | link | other_tab | eraser | from_top

// Takes away the line that was drawn last, or paints it afresh, and leaves it as it was.
fn take_detour(tab: BrowserTab, detour: Detour) {
  saved = tab.stored(:local, "drawing") else panic("the line was saved")
  match detour {
    :undo_and_redo => for button in ["Undo", "Redo"] { tab.click(button) }
    :clear => for button in ["Clear", "Undo"] { tab.click(button) }
    :scene => for button in ["Scenes", "Rose window", "Undo"] { tab.click(button) }
    :earlier_drawing => for button in ["Clear", "Scenes", "Earlier drawing 1"] { tab.click(button) }
    :link => {
      tab.visit("/#tank=4-16264w")
      wait(200ms)
      expect sight_at(tab, 40.0, 80.0) == :water
      tab.click("Undo")
    }
    :other_tab => {
      tab.store(:local, "drawing", `"4-16264w"`)
      wait(400ms)
      expect sight_at(tab, 40.0, 80.0) == :water
      tab.store(:local, "drawing", saved)
    }
    :eraser => {
      tab.click("Eraser")
      tap(tab, 40.0, 80.0)
      tab.click("Thread")
      stroke(tab, [(20.0, 80.0), (70.0, 80.0)])
    }
    :from_top => tab.click("From the top")
  }

  wait(400ms)
}

// Some detours hush the tank. The count is lowered first so that a hush can't pass for the rest.
test "a microbe's rest outlasts every way of replacing the drawing" {
  set_time_limit(4m)
  tab = open_empty_page()
  stroke(tab, [(20.0, 80.0), (70.0, 80.0)])
  tab.click("Pause")
  tap(tab, 40.0, 80.0)
  expect sight_at(tab, 40.0, 80.0) == :light
  choose_rest(tab, 4)
  take_detour(tab, each(Detour.all))
  for _ in 0..8 { tab.click("One step") }
  tap(tab, 40.0, 80.0)
  expect sight_at(tab, 40.0, 80.0) == :microbe
  tab.click("One step")
  tap(tab, 40.0, 80.0)
  expect sight_at(tab, 40.0, 80.0) == :light
}

test "a line that's drawn where another was shining is dark" {
  set_time_limit(2m)
  tab = open_empty_page()
  stroke(tab, [(20.0, 80.0), (70.0, 80.0)])
  tab.click("Pause")
  tap(tab, 40.0, 80.0)
  for _ in 0..each(0, 1) { tab.click("One step") }
  expect sight_at(tab, 40.0, 80.0) == :light
  tab.click("Clear")
  stroke(tab, [(20.0, 80.0), (70.0, 80.0)])
  expect sight_at(tab, 40.0, 80.0) == :microbe
}

test "a long rest is served in full when an earlier drawing brings a shorter count" {
  set_time_limit(2m)
  tab = open_still_page()
  choose_rest(tab, 4)
  stroke(tab, [(20.0, 80.0), (70.0, 80.0)])
  tab.click("Clear")
  choose_rest(tab, 20)
  for _ in 0..5 { tab.click("One step") }
  stroke(tab, [(20.0, 80.0), (70.0, 80.0)])
  tap(tab, 40.0, 80.0)
  expect sight_at(tab, 40.0, 80.0) == :light
  for button in ["Scenes", "Earlier drawing 1"] { tab.click(button) }
  expect saved_text(tab).starts_with("4-")
  for _ in 0..20 { tab.click("One step") }
  tap(tab, 40.0, 80.0)
  expect sight_at(tab, 40.0, 80.0) == :microbe
  tab.click("One step")
  tap(tab, 40.0, 80.0)
  expect sight_at(tab, 40.0, 80.0) == :light
}
