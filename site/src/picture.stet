// Draws the tank. A frame is the light, then its glow, and then the backdrop.
import browser
import ./backdrop { Backdrop }
import ./bodies { Poses, Strain }
import ./pens { Pen, blend, stroke, trace_rod }
import ./screen { Screen }
import ./tank { Tank }

// A microbe in a chain goes on glimmering until this many steps after its flash.
const glimmer_steps = 56

// The glow is made by shrinking the light to each of these sizes, and stretching it back.
const glow_sizes: List<Int> = [784, 392, 196, 98, 49, 25]

pub type Picture {
  pen: Pen,
  backdrop: Backdrop,
  glows: List<Pen>,
  screen: Screen = Screen { width: 0.0, height: 0.0 },
  poses: Poses = Poses {},
}

pub fn Picture.new(canvas: HTMLCanvasElement) -> Picture {
  glows = glow_sizes.map(_ => pens.spare_pen())
  Picture { pen: pens.pen_of(canvas), backdrop: Backdrop(), glows }
}

// Matches the canvas's pixels to its size on the page, and returns whether that has changed.
pub fn Picture.fit(edit self) -> Bool {
  screen = Screen {
    width: pixels_in(@pen.canvas.client_width),
    height: pixels_in(@pen.canvas.client_height),
  }

  if screen == @screen { return false }
  @screen = screen
  pens.resize(@pen, screen)
  for i, glow in @glows {
    pens.resize(glow, screen, scale: F64(glow_sizes[i]) / max(screen.width, screen.height))
  }

  true
}

// A sharper picture than this would cost more than it showed.
fn pixels_in(length: Int) -> F64 {
  max((F64(length) * min(window.device_pixel_ratio, 2.0)).round(), 1.0)
}

// Call this whenever the drawing or the canvas's size has changed.
pub fn Picture.update_bodies(edit self, tank: Tank) {
  @poses = Poses.of(tank)
  @backdrop.update(tank, @poses, @screen)
}

// `moment` is how far the clock has gone toward the next step, from 0 to 1.
pub fn Picture.draw(self, tank: Tank, moment: F64) {
  @pen.reset_transform()
  @pen.global_composite_operation = :source_over
  @pen.fill_style = "black"
  @pen.fill_rect(0, 0, @screen.width, @screen.height)
  pens.aim(@pen, @screen, tank.mesh.value)
  @draw_light(tank, moment)
  @pen.reset_transform()
  @draw_glow()
  blend(@backdrop.pen, @pen, :screen)
}

// Microbes of one strain and one age look the same, so each such batch is one stroke of the pen.
fn Picture.draw_light(self, tank: Tank, moment: F64) {
  for strain in @poses.strains {
    ages = if strain.is_crowd { tank.recovery() } else { glimmer_steps }
    var batches = List.filled(ages, List<Int>())
    for index, body in strain.bodies {
      age = tank.steps_since_flash(body.cell) else continue
      if age < ages { batches[age].push(index) }
    }

    for age, batch in reverse batches {
      if batch.is_empty() { continue }
      @pen.begin_path()
      for index in batch { trace_rod(@pen, strain.bodies[index]) }
      stroke_light(@pen, strain, F64(age) + moment, F64(tank.recovery()))
    }
  }
}

// A flash is pale. It deepens in color as it fades, and has faded when the rest is over. A crowd
// shines less brightly than a chain, or its glow would be a white blot.
fn stroke_light(pen: Pen, strain: Strain, age: F64, recovery: F64) {
  flash = max(1.0 - age / recovery, 0.0)
  glimmer = 1.0 - age / F64(glimmer_steps)
  (width, lightness) = if strain.is_crowd {
    (0.55 + 0.4 * flash, 74.0 * flash * flash)
  } else {
    (0.62 + 0.65 * flash, 13.0 * glimmer * glimmer + 70.0 * flash * flash.sqrt())
  }

  hue = F64(strain.species.hue) + strain.species.drift * (0.8 - flash)
  stroke(pen, width, "hsl({hue} 100% {lightness}%)")
}

fn Picture.draw_glow(self) {
  blend(@pen, @glows[0], :copy_value)
  for i in 1..@glows.size { blend(@glows[i - 1], @glows[i], :copy_value) }
  for i in reverse 3..@glows.size { blend(@glows[i], @glows[i - 1], :screen, strength: 0.95) }
  blend(@glows[2], @glows[1], :copy_value)
  blend(@glows[1], @pen, :screen, strength: 0.72)
}
