// Helpers that use the page as a person does. Places are in the tank's units.
import test_tabs { BoundingBox, BrowserTab, TestColor, css, open_blank_tab, role, wait }
import ./mesh { full_width }

pub fn canvas() -> Text { css("#tank") }

pub fn beacon_panel() -> Text { role(:dialog, "Beacon's timing") }

// Frames are slow to draw in a test, so there are only a few, with several steps in each.
pub fn open_page(
  address: Str = "/",
  browser: Str = "tab",
  is_paused: Bool = false,
  has_touch_screen: Bool = false,
) -> BrowserTab {
  tab = open_blank_tab(browser: browser)
  if has_touch_screen { tab.add_touch_screen() }
  tab.resize(1000, 720)
  tab.set_frame_rate(5)
  tab.set_reduced_motion(is_paused)
  tab.visit(address)
  wait(600ms)
  tab
}

pub fn open_empty_page() -> BrowserTab {
  tab = open_page()
  tab.click("Clear")
  wait(600ms)
  tab
}

// The tank is empty and rested. The show is paused, so that there are few frames to draw, and no
// loop is seeded.
pub fn open_still_page() -> BrowserTab {
  tab = open_empty_page()
  tab.set_reduced_motion(true)
  tab.reload()
  wait(400ms)
  tab
}

// A still page with a line, and a beacon at its left end whose panel is open. `timing` is a Beat
// and a Delay.
pub fn open_with_beacon(rest: Int? = none, timing: (Int, Int)? = none) -> BrowserTab {
  tab = open_still_page()
  stroke(tab, [(20.0, 50.0), (80.0, 50.0)])
  if rest is some(steps) { choose_rest(tab, steps) }
  place_beacon(tab, 20.0, 50.0)
  if timing is some((beat, delay)) { set_timing(tab, beat, delay) }
  tab
}

// The number of pixels in one of the tank's units.
pub fn scale_of(tab: BrowserTab) -> F64 { tab.bounding_box(canvas()).width / full_width }

fn brightness(color: TestColor) -> Int { color.r + color.g + color.b }

// The brightest color near a place. A microbe may be up to a unit away from its stroke.
pub fn color_near(tab: BrowserTab, x: F64, y: F64) -> TestColor {
  scale = scale_of(tab)
  var colors = List<TestColor>()
  for dx in [-0.3, 0.3] {
    for dy in [-0.6, -0.2, 0.2, 0.6] {
      colors.push(tab.color_at(canvas(), (x + dx) * scale, (y + dy) * scale))
    }
  }

  colors.max_by(brightness) else panic("there are colors")
}

pub type Sight = water | microbe | light

// This goes by the green in a pixel, so it suits the first species, Lagoon.
pub fn sight_at(tab: BrowserTab, x: F64, y: F64) -> Sight {
  match color_near(tab, x, y).g {
    0..=45 => :water
    46..=175 => :microbe
    else => :light
  }
}

// Everything that's seen at a place in the frames of the next few seconds.
pub fn watch(tab: BrowserTab, x: F64, y: F64, seconds: Int) -> Set<Sight> {
  var seen = Set<Sight>()
  for _ in 0..seconds * 5 {
    wait(200ms)
    seen.add(sight_at(tab, x, y))
  }

  seen
}

pub fn point_at(tab: BrowserTab, x: F64, y: F64) {
  tab.point_at(canvas(), x * scale_of(tab), y * scale_of(tab))
}

// Drags through these places, and lets the page draw a frame.
pub fn stroke(tab: BrowserTab, places: [(F64, F64)]) {
  for i, (x, y) in places {
    point_at(tab, x, y)
    if i == 0 { tab.pointer_down() }
  }

  tab.pointer_up()
  wait(200ms)
}

pub fn tap(tab: BrowserTab, x: F64, y: F64) { stroke(tab, [(x, y)]) }

pub fn draw_square(tab: BrowserTab, x: F64, y: F64, side: F64) {
  stroke(tab, [(x, y), (x + side, y), (x + side, y + side), (x, y + side), (x, y)])
}

// The figures under the tank.
pub fn figures(tab: BrowserTab) -> List<Text> { tab.texts(css(".census li")) }

pub fn remark(tab: BrowserTab) -> Text { tab.texts(css(".remark")).join("") }

// Chooses an item of the Scenes menu.
pub fn choose(tab: BrowserTab, item: Str) {
  tab.click("Scenes")
  tab.click(item)
}

pub fn toggle_seeding(tab: BrowserTab) {
  for control in ["Tune", "Start pulses and spirals for me"] { tab.click(control) }
  tab.press("escape")
}

pub fn choose_rest(tab: BrowserTab, rest: Int) {
  tab.click("Tune")
  tab.type("Rest", "{rest}")
  tab.press("escape")
}

pub fn settled_figures(tab: BrowserTab) -> List<Text> {
  wait(1s)
  figures(tab)
}

pub fn saved_text(tab: BrowserTab) -> Text {
  (tab.stored(:local, "drawing") else panic("a drawing was saved")).replace(`"`, "")
}

// The page hears this as another tab's doing.
pub fn save_elsewhere(tab: BrowserTab, text: Str) {
  tab.store(:local, "drawing", "\"{text}\"")
  wait(10ms)
}

pub fn shows_loops(tab: BrowserTab, loops: Int) -> Bool {
  figures(tab) == ["0 of {loops.with_noun("loop", "loops")} circling"]
}

pub fn is_within(box: BoundingBox, width: Int, height: Int) -> Bool {
  box.x >= 0.0
    and box.x + box.width <= F64(width)
    and box.y >= 0.0
    and box.y + box.height <= F64(height)
}

pub fn place_beacon(tab: BrowserTab, x: F64, y: F64) {
  tab.click("Beacon")
  tap(tab, x, y)
}

pub fn take_steps(tab: BrowserTab, steps: Int) {
  for _ in 0..steps { tab.press(".") }
  wait(200ms)
}

// Steps on from step `from`, and expects the light to come to each place just in the step that's
// given for it, and not in the one before.
pub fn expect_flashes(tab: BrowserTab, flashes: [(Int, F64, F64)], from: Int = 0) {
  var now = from
  for (step, x, y) in flashes {
    take_steps(tab, step - 1 - now)
    expect (step - 1, sight_at(tab, x, y)) == (step - 1, :microbe)
    take_steps(tab, 1)
    expect (step, sight_at(tab, x, y)) == (step, :light)
    now = step
  }
}

// Three lines, whose beacons have Beat 60 and Delays of 0, 20 and 40 from the top down.
pub fn draw_staggered_lines(tab: BrowserTab) {
  for y in [40.0, 50.0, 60.0] { stroke(tab, [(20.0, y), (80.0, y)]) }
  for i, y in [40.0, 50.0, 60.0] {
    place_beacon(tab, 20.0, y)
    set_timing(tab, 60, 20 * i)
  }
}

// The Beat and Delay that the panel's sliders are at.
pub fn timing_of(tab: BrowserTab) -> (Text, Text) { (tab.value("Beat"), tab.value("Delay")) }

pub fn set_timing(tab: BrowserTab, beat: Int, delay: Int) {
  tab.type("Beat", "{beat}")
  tab.type("Delay", "{delay}")
}
