import colors
import palette
import test_tabs { TestColor }
import ./visitor { color_near, open_still_page, stroke, tap }

with test_tabs

fn contrast(a: TestColor, b: TestColor) -> F64 {
  palette.contrast(colors.rgb(u8(a.r), u8(a.g), u8(a.b)), colors.rgb(u8(b.r), u8(b.g), u8(b.b)))
}

// Every species is drawn in the same cells, so the same pixels are compared.
test "an unlit thread of any color is about as plain as Lagoon's, and far dimmer than a lit one" {
  set_time_limit(2m)
  tab = open_still_page()
  water = color_near(tab, 40.0, 80.0)
  var contrasts = List<F64>()
  for species in Species.all {
    tab.click(species.label)
    stroke(tab, [(20.0, 80.0), (70.0, 80.0)])
    unlit = color_near(tab, 40.0, 80.0)
    contrasts.push(contrast(unlit, water))
    expect 0.9 < contrast(unlit, water) / contrasts[Int(Species.lagoon)] < 1.15
    tap(tab, 40.0, 80.0)
    expect contrast(color_near(tab, 40.0, 80.0), unlit) > 3.0
    tab.click("Undo")
    for _ in 0..9 { tab.press(".") }
  }

  expect contrasts.all(it => it > 2.5)
}
