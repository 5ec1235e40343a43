import test_tabs { BrowserTab, TestColor, css, role, wait }
import ./visitor { is_within, open_still_page, saved_text }

with test_tabs

// The color of an earlier drawing's picture, at a share of its width and of its height.
fn color_in_picture(tab: BrowserTab, number: Int, x: F64, y: F64) -> TestColor {
  picture = css("[role=menuitem]:nth-of-type({5 + number}) .thumbnail")
  box = tab.bounding_box(picture)
  tab.color_at(picture, x * box.width, y * box.height)
}

const lagoon = TestColor { r: 41, g: 255, b: 241, a: 255 }
const coral = TestColor { r: 255, g: 92, b: 114, a: 255 }
const water = TestColor {}

// The cells are numbered from the top down, so these fill the top half and the bottom half.
const lagoon_above = "8-8132a8132w"
const coral_below = "8-8132w8132d"

test "each earlier drawing has its own picture, which follows it down the menu and stands as the tank does" {
  set_time_limit(2m)
  tab = open_still_page()
  tab.store(:local, "earlier", lagoon_above)
  tab.click("Scenes")
  expect color_in_picture(tab, 1, 0.5, 0.25) == lagoon
    and color_in_picture(tab, 1, 0.5, 0.75) == water
  tab.store(:local, "earlier", "{coral_below}\n{lagoon_above}")
  wait(10ms)
  expect color_in_picture(tab, 1, 0.5, 0.25) == water
    and color_in_picture(tab, 1, 0.5, 0.75) == coral
  expect color_in_picture(tab, 2, 0.5, 0.25) == lagoon
  tab.press("escape")
  tab.resize(390, 800)
  tab.click("Scenes")
  expect color_in_picture(tab, 1, 0.25, 0.5) == coral
    and color_in_picture(tab, 1, 0.75, 0.5) == water
}

test "every item of a full menu can be reached by the keys and by the pointer, in any window" {
  set_time_limit(2m)
  (width, height) = each((1300, 850), (390, 800), (844, 390))
  drawings = List.filled_by(8, i => "8-{i + 2}a{16262 - i}w")
  tab = open_still_page()
  tab.resize(width, height)
  tab.store(:local, "earlier", drawings.join("\n"))
  var items: List<Text> = ["Jellyfish", "Rose window", "Orchard", "Whirlpools", "Lighthouses"]
  for number in 1..=8 { items.push("Earlier drawing {number}") }
  items.push("Forget earlier drawings")
  tab.press_in("Scenes", "enter")
  expect tab.texts(role(:menuitem)) == items
  for item in items {
    expect tab.is_focused(item) and is_within(tab.bounding_box(item), width, height)
    tab.press("down")
  }

  for key in ["end", "up", "enter"] { tab.press(key) }
  expect saved_text(tab) == drawings[7]
  tab.click("Scenes")
  tab.scroll_by(role(:menu), 0.0, 1000.0)
  expect is_within(tab.bounding_box("Forget earlier drawings"), width, height)
  tab.click("Forget earlier drawings")
  expect tab.is_visible("Forget your earlier drawings?")
}

// The first cell is in the top left corner.
test "an earlier drawing's picture shows its beacons" {
  set_time_limit(2m)
  tab = open_still_page()
  tab.store(:local, "earlier", lagoon_above)
  tab.click("Scenes")
  expect color_in_picture(tab, 1, 0.012, 0.012) == lagoon
  tab.store(:local, "earlier", "8-0.48.0-8132a8132w")
  wait(10ms)
  expect color_in_picture(tab, 1, 0.012, 0.012) == TestColor { r: 255, g: 255, b: 255, a: 255 }
}
