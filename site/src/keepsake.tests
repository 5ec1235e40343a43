import test_tabs { BrowserTab, css, open_blank_tab, role, wait }
import ./visitor { choose_rest, draw_square, figures, open_empty_page, open_page }

with test_tabs

fn settled_figures(tab: BrowserTab) -> List<Text> {
  wait(1s)
  figures(tab)
}

test "the drawing and the count of rest outlast a reload" {
  set_time_limit(2m)
  tab = open_empty_page()
  draw_square(tab, 20.0, 20.0, 30.0)
  draw_square(tab, 70.0, 20.0, 6.0)
  tab.click("Tune")
  tab.type("Rest", "40")
  tab.reload()
  expect settled_figures(tab) == ["1 loop circling", "1 too short"] and tab.is_disabled("Undo")
}

test "saved text that can't be read gives way to the first scene" {
  set_time_limit(2m)
  tab = open_page()
  tab.store(:local, "drawing", `"8-12a"`)
  tab.reload()
  expect settled_figures(tab) == ["7 loops circling", "2 broad patches"]
}

test "a link shows its drawing, and leaves the visitor's own saved until they change it" {
  set_time_limit(2m)
  tab = open_empty_page()
  draw_square(tab, 20.0, 20.0, 30.0)
  tab.click("Share")
  tab.click("Copy a link")
  link = tab.copied() else panic("a link was copied")
  address = "/#{link.cut('#').1 else ""}"
  draw_square(tab, 70.0, 20.0, 30.0)
  draw_square(tab, 120.0, 20.0, 30.0)
  tab.visit(address)
  tab.reload()
  expect settled_figures(tab) == ["1 loop circling"]
  tab.visit("/")
  tab.reload()
  expect settled_figures(tab) == ["3 loops circling"]
  tab.visit(address)
  wait(1s)
  draw_square(tab, 70.0, 70.0, 30.0)
  tab.reload()
  expect settled_figures(tab) == ["2 loops circling"]
}

test "Undo goes back from a link's drawing to the visitor's own" {
  set_time_limit(2m)
  tab = open_empty_page()
  draw_square(tab, 20.0, 20.0, 30.0)
  tab.visit("/#tank=8-16264a")
  tab.reload()
  expect settled_figures(tab) == ["1 broad patch"]
  tab.click("Undo")
  expect settled_figures(tab) == ["1 loop circling"]
}

test "tuning a link's drawing leaves the visitor's own saved" {
  set_time_limit(2m)
  tab = open_empty_page()
  draw_square(tab, 20.0, 20.0, 30.0)
  tab.visit("/#tank=8-16264w")
  expect settled_figures(tab).is_empty()
  choose_rest(tab, 12)
  tab.visit("/")
  tab.reload()
  expect settled_figures(tab) == ["1 loop circling"]
}

// At the link's count, the visitor's loop would be too short.
test "Undo brings back the visitor's count of rest, even once the link's drawing was changed" {
  set_time_limit(2m)
  strokes = each(0, 1)
  tab = open_empty_page()
  draw_square(tab, 20.0, 20.0, 6.0)
  tab.visit("/#tank=40-16264w")
  expect settled_figures(tab).is_empty()
  for _ in 0..strokes { draw_square(tab, 70.0, 20.0, 30.0) }
  for _ in 0..=strokes { tab.click("Undo") }
  tab.reload()
  expect settled_figures(tab) == ["1 loop circling"]
}

test "Back goes from a link's drawing to the visitor's own" {
  set_time_limit(2m)
  tab = open_empty_page()
  draw_square(tab, 20.0, 20.0, 30.0)
  tab.visit("/#tank=8-16264w")
  expect settled_figures(tab).is_empty()
  tab.back()
  expect settled_figures(tab) == ["1 loop circling"]
}

test "a link that was cut short says so" {
  set_time_limit(2m)
  tab = open_page(address: "/#tank=8-120w3a")
  expect tab.has_text(css(".toast"), "couldn't be read")
  expect figures(tab) == ["7 loops circling", "2 broad patches"]
}

test "two tabs show one drawing, and neither can undo the other's work" {
  set_time_limit(2m)
  first = open_empty_page()
  second = open_page()
  draw_square(first, 20.0, 20.0, 30.0)
  draw_square(second, 70.0, 20.0, 30.0)
  expect settled_figures(first) == ["2 loops circling"] and first.is_disabled("Undo")
}

test "a picture is saved as a PNG" {
  set_time_limit(2m)
  tab = open_page()
  tab.click("Share")
  tab.click("Save a picture")
  wait(1s)
  [file] = tab.downloads() else panic("there's one download")
  expect file.name == "living-lines.png"
    and file.body[1..4] == "PNG".bytes
    and file.body.size > 50_000
}
