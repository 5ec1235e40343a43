// Helpers that use the page as a person does. Places are in the tank's units, of 196 across and
// 112 down.
import test_tabs { BrowserTab, TestColor, css, open_blank_tab, wait }

pub fn canvas() -> Text { css("canvas") }

// Frames are slow to draw in a test, so there are only a few, with several steps in each.
pub fn open_page(address: Str = "/") -> BrowserTab {
  tab = open_blank_tab()
  tab.resize(1000, 720)
  tab.set_frame_rate(5)
  tab.visit(address)
  wait(600ms)
  tab
}

fn scale_of(tab: BrowserTab) -> F64 { tab.bounding_box(canvas()).width / 196.0 }

fn brightness(color: TestColor) -> Int { color.r + color.g + color.b }

// The brightest color near a place. A microbe may be up to a unit away from its stroke.
pub fn color_near(tab: BrowserTab, x: F64, y: F64) -> TestColor {
  scale = scale_of(tab)
  var colors = List<TestColor>()
  for dx in [-0.5, 0.0, 0.5] {
    for dy in [-0.8, -0.4, 0.0, 0.4, 0.8] {
      colors.push(tab.color_at(canvas(), (x + dx) * scale, (y + dy) * scale))
    }
  }

  colors.max_by(brightness) else panic("there are colors")
}

pub type Sight = water | microbe | light

// This goes by the green in a pixel, so it suits the first species, Lagoon.
pub fn sight_at(tab: BrowserTab, x: F64, y: F64) -> Sight {
  match color_near(tab, x, y).g {
    0..=45 => :water
    46..=175 => :microbe
    else => :light
  }
}

// Everything that's seen at a place in the frames of the next few seconds.
pub fn watch(tab: BrowserTab, x: F64, y: F64, seconds: Int) -> Set<Sight> {
  var seen = Set<Sight>()
  for _ in 0..seconds * 5 {
    wait(200ms)
    seen.add(sight_at(tab, x, y))
  }

  seen
}
