// The saved drawing, links, other tabs and Share, as a visitor meets them.
import test_tabs { BrowserTab, css, wait }
import ./visitor {
  choose_rest, draw_square, expect_flashes, figures, open_empty_page, open_page, open_still_page,
  open_with_beacon, place_beacon, point_at, save_elsewhere, saved_text, set_timing, settled_figures,
  shows_loops, sight_at, stroke, take_steps, timing_of,
}

with test_tabs

test "the drawing and the count of rest outlast a reload" {
  set_time_limit(2m)
  tab = open_empty_page()
  draw_square(tab, 20.0, 20.0, 30.0)
  draw_square(tab, 70.0, 20.0, 6.0)
  tab.click("Tune")
  tab.type("Rest", "40")
  tab.reload()
  expect settled_figures(tab) == ["1 loop circling", "1 too short"] and tab.is_disabled("Undo")
}

test "saved text that can't be read gives way to the first scene" {
  set_time_limit(2m)
  tab = open_page()
  tab.store(:local, "drawing", `"8-12a"`)
  tab.reload()
  expect settled_figures(tab) == ["7 loops circling", "2 broad patches"]
}

test "a link shows its drawing, and leaves the visitor's own saved until they change it" {
  set_time_limit(2m)
  tab = open_empty_page()
  draw_square(tab, 20.0, 20.0, 30.0)
  tab.click("Share")
  tab.click("Copy a link")
  link = tab.copied() else panic("a link was copied")
  address = "/#{link.cut('#').1 else ""}"
  draw_square(tab, 70.0, 20.0, 30.0)
  draw_square(tab, 120.0, 20.0, 30.0)
  tab.visit(address)
  tab.reload()
  expect settled_figures(tab) == ["1 loop circling"]
  tab.visit("/")
  tab.reload()
  expect settled_figures(tab) == ["3 loops circling"]
  tab.visit(address)
  wait(1s)
  draw_square(tab, 70.0, 70.0, 30.0)
  tab.reload()
  expect settled_figures(tab) == ["2 loops circling"]
}

test "Undo goes back from a link's drawing to the visitor's own" {
  set_time_limit(2m)
  tab = open_empty_page()
  draw_square(tab, 20.0, 20.0, 30.0)
  tab.visit("/#tank=8-16264a")
  tab.reload()
  expect settled_figures(tab) == ["1 broad patch"]
  tab.click("Undo")
  expect settled_figures(tab) == ["1 loop circling"]
}

test "tuning a link's drawing leaves the visitor's own saved" {
  set_time_limit(2m)
  tab = open_empty_page()
  draw_square(tab, 20.0, 20.0, 30.0)
  tab.visit("/#tank=8-16264w")
  expect settled_figures(tab).is_empty()
  choose_rest(tab, 12)
  tab.visit("/")
  tab.reload()
  expect settled_figures(tab) == ["1 loop circling"]
}

// At the link's count, the visitor's loop would be too short.
test "Undo brings back the visitor's count of rest, even once the link's drawing was changed" {
  set_time_limit(2m)
  strokes = each(0, 1)
  tab = open_empty_page()
  draw_square(tab, 20.0, 20.0, 6.0)
  tab.visit("/#tank=40-16264w")
  expect settled_figures(tab).is_empty()
  for _ in 0..strokes { draw_square(tab, 70.0, 20.0, 30.0) }
  for _ in 0..=strokes { tab.click("Undo") }
  tab.reload()
  expect settled_figures(tab) == ["1 loop circling"]
}

test "Back goes from a link's drawing to the visitor's own" {
  set_time_limit(2m)
  tab = open_empty_page()
  draw_square(tab, 20.0, 20.0, 30.0)
  tab.visit("/#tank=8-16264w")
  expect settled_figures(tab).is_empty()
  tab.back()
  expect settled_figures(tab) == ["1 loop circling"]
}

// Draws one more loop in a row of them, and returns the text of the whole drawing.
fn add_loop(tab: BrowserTab, number: Int) -> Text {
  draw_square(tab, F64(number) * 15.0, 20.0, 10.0)
  saved_text(tab)
}

type Look = other_link | broken_link | tune | undo | redo | back | reload

// The visitor's drawing has one loop, and the links' have two and three.
test "until a link's drawing is changed, the visitor's stays saved, and the address says which shows" {
  set_time_limit(4m)
  tab = open_still_page()
  var own = add_loop(tab, 1)
  (link, other_link) = ("/#tank={add_loop(tab, 2)}", "/#tank={add_loop(tab, 3)}")
  save_elsewhere(tab, own)
  tab.reload()
  for first in Look.all {
    for second in Look.all {
      tab.visit(link)
      wait(10ms)
      for look in [first, second] {
        was_home = not [link, other_link].has(tab.address())
        match look {
          :other_link => tab.visit(other_link)
          :broken_link => tab.visit("/#tank=8-12")
          :tune => {
            rest = if own.starts_with("8-") { 9 } else { 8 }
            choose_rest(tab, rest)
            if was_home { own = "{rest}{own[1..]}" }
          }
          :undo => tab.press("ctrl+z")
          :redo => tab.press("ctrl+shift+z")
          :back => tab.back()
          :reload => tab.reload()
        }

        wait(10ms)
        if tab.is_visible("Dismiss") { tab.click("Dismiss") }
        expect saved_text(tab) == own
        expect shows_loops(tab, ([link, other_link].find(tab.address()) else -1) + 2)
      }
    }
  }
}

test "a link that was cut short says so" {
  set_time_limit(2m)
  tab = open_page(address: "/#tank=8-120w3a")
  expect tab.has_text(css(".toast"), "couldn't be read")
  expect figures(tab) == ["7 loops circling", "2 broad patches"]
}

test "two tabs show one drawing, and neither can undo the other's work" {
  set_time_limit(2m)
  first = open_empty_page()
  second = open_page()
  draw_square(first, 20.0, 20.0, 30.0)
  draw_square(second, 70.0, 20.0, 30.0)
  expect settled_figures(first) == ["2 loops circling"] and first.is_disabled("Undo")
}

test "another tab's drawing takes the place of a half-drawn stroke, and the rest is one change" {
  set_time_limit(2m)
  (first, second) = (open_still_page(), open_still_page())
  point_at(first, 20.0, 80.0)
  first.pointer_down()
  point_at(first, 50.0, 80.0)
  draw_square(second, 20.0, 20.0, 30.0)
  square = saved_text(second)
  point_at(first, 80.0, 80.0)
  first.pointer_up()
  wait(200ms)
  expect shows_loops(first, 1)
  expect sight_at(first, 35.0, 80.0) == :water and sight_at(first, 65.0, 80.0) == :microbe
  first.click("Undo")
  expect saved_text(first) == square and shows_loops(first, 1) and first.is_disabled("Undo")
}

test "Undo in a tab that shows a link keeps what has since been drawn in another" {
  set_time_limit(2m)
  first = open_empty_page()
  second = open_page(address: "/#tank=8-16264w")
  draw_square(first, 20.0, 20.0, 30.0)
  second.click("Undo")
  expect settled_figures(first) == ["1 loop circling"] and figures(second) == ["1 loop circling"]
}

test "a tab that was opened by a broken link still follows the others" {
  set_time_limit(2m)
  first = open_empty_page()
  second = open_page(address: "/#tank=8-12")
  draw_square(first, 20.0, 20.0, 30.0)
  draw_square(second, 70.0, 20.0, 30.0)
  expect settled_figures(first) == ["2 loops circling"]
}

test "a Clear can still be undone after another tab has changed the count of rest" {
  set_time_limit(2m)
  first = open_empty_page()
  second = open_page()
  draw_square(first, 20.0, 20.0, 30.0)
  first.click("Clear")
  choose_rest(second, 12)
  expect first.is_enabled("Undo")
  first.click("Undo")
  expect settled_figures(first) == ["1 loop circling"]
}

type Errand = tune | undo | redo | stroke | clear

test "whatever a tab was showing and does next, undoing it all leaves another tab's latest drawing" {
  set_time_limit(4m)
  tab = open_still_page()
  (older, latest, linked) = (add_loop(tab, 1), add_loop(tab, 2), add_loop(tab, 3))
  for address in ["/#home", "/#tank={linked}", "/#tank=8-12"] {
    for errand in Errand.all {
      save_elsewhere(tab, older)
      tab.click("Clear")
      tab.visit(address)
      save_elsewhere(tab, latest)
      if tab.is_visible("Dismiss") { tab.click("Dismiss") }
      match errand {
        :tune => choose_rest(tab, 9)
        :undo => tab.press("ctrl+z")
        :redo => tab.press("ctrl+shift+z")
        :stroke => stroke(tab, [(70.0, 70.0), (80.0, 70.0)])
        :clear => tab.click("Clear")
      }

      while tab.is_enabled("Undo") { tab.click("Undo") }
      expect shows_loops(tab, 2) and saved_text(tab).cut('-').1 == latest.cut('-').1
    }
  }
}

test "a picture is saved as a PNG" {
  set_time_limit(2m)
  tab = open_page()
  tab.click("Share")
  tab.click("Save a picture")
  wait(1s)
  [file] = tab.downloads() else panic("there's one download")
  expect file.name == "living-lines.png"
    and file.body[1..4] == "PNG".bytes
    and file.body.size > 50_000
}

test "a beacon outlasts a reload, and counts its steps afresh with no hush" {
  set_time_limit(2m)
  tab = open_with_beacon(timing: (37, 5))
  take_steps(tab, 3)
  tab.reload()
  wait(400ms)
  expect figures(tab) == ["1 beacon"]
  expect_flashes(tab, [(5, 20.0, 50.0), (42, 20.0, 50.0)])
}

test "a link carries a beacon to another browser, and is refused whole if any is cut off" {
  set_time_limit(4m)
  tab = open_with_beacon(timing: (37, 5))
  tab.click("Share")
  tab.click("Copy a link")
  text = (tab.copied() else "").cut('=').1 else panic("a link was copied")
  other = open_page(address: "/#tank={text}", browser: "other", is_paused: true)
  place_beacon(other, 20.0, 50.0)
  expect figures(other) == ["1 beacon"] and timing_of(other) == ("37", "5")
  expect other.stored(:local, "drawing") is none

  // The cuts are in and after the beacon, and at the end. snapshot.tests tries every length.
  for length in [6, 9, 11, 12, text.size - 2, text.size - 1] {
    other.visit("/#tank={text[..length]}")
    wait(10ms)
    expect other.has_text(css(".toast"), "couldn't be read")
    expect figures(other) == ["0 of 7 loops circling", "2 broad patches"]
    other.click("Dismiss")
  }

  other.visit("/#tank=40-16264w")
  other.click("Tune")
  expect figures(other).is_empty() and other.value("Rest") == "40"
}

test "a beacon that's placed in one tab takes over its loop in another, which can then set it" {
  set_time_limit(2m)
  (first, second) = (open_still_page(), open_still_page())
  draw_square(first, 20.0, 20.0, 30.0)
  take_steps(second, 20)
  expect figures(second) == ["1 loop circling"]
  place_beacon(first, 35.0, 20.0)
  place_beacon(second, 35.0, 20.0)
  set_timing(second, 37, 5)
  wait(10ms)
  expect timing_of(first) == ("37", "5") and figures(second) == ["1 beacon"]
  first.click("Remove")
  wait(10ms)
  expect shows_loops(second, 1) and not second.is_visible("Remove")
}
