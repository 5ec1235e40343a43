// The list of earlier drawings, as a visitor meets it.
import test_tabs { BrowserTab, role }
import ./visitor {
  choose_rest, draw_square, open_empty_page, saved_text, settled_figures, sight_at, stroke,
}

with test_tabs

fn choose(tab: BrowserTab, item: Str) {
  tab.click("Scenes")
  tab.click(item)
}

// How many drawings are listed under Scenes.
fn count_listed(tab: BrowserTab) -> Int {
  tab.click("Scenes")
  names = tab.texts(role(:menuitem)).filter(name => name.starts_with("Earlier drawing"))
  tab.press("escape")
  names.size
}

fn rest_of(tab: BrowserTab) -> Text {
  tab.click("Tune")
  rest = tab.value("Rest")
  tab.press("escape")
  rest
}

test "a drawing outlasts a look at a scene and a reload" {
  set_time_limit(2m)
  tab = open_empty_page()
  draw_square(tab, 20.0, 20.0, 30.0)
  draw_square(tab, 80.0, 20.0, 20.0)
  choose(tab, "Orchard")
  tab.reload()
  expect settled_figures(tab) == ["5 loops circling", "1 broad patch"] and count_listed(tab) == 1
  choose(tab, "Earlier drawing 1")
  expect settled_figures(tab) == ["2 loops circling"] and count_listed(tab) == 1
  tab.reload()
  expect settled_figures(tab) == ["2 loops circling"]
}

test "a drawing outlasts a stroke on a link's and a reload" {
  set_time_limit(2m)
  tab = open_empty_page()
  draw_square(tab, 20.0, 20.0, 30.0)
  square = saved_text(tab)
  tab.visit("/#tank=40-16264w")
  choose_rest(tab, 30)
  expect count_listed(tab) == 0
  stroke(tab, [(20.0, 80.0), (70.0, 80.0)])
  tab.reload()
  expect settled_figures(tab).is_empty() and rest_of(tab) == "30" and count_listed(tab) == 1
  expect sight_at(tab, 40.0, 80.0) == :microbe and sight_at(tab, 35.0, 20.0) == :water
  choose(tab, "Earlier drawing 1")
  expect saved_text(tab) == square and rest_of(tab) == "8"
}
