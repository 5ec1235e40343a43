// Draws the tank. A frame is the light, then its glow, and then the dim bodies and the water, which
// seldom change and so are kept on a canvas of their own.
import browser
import ./bodies { Body, Poses, Strain }
import ./screen { Screen }
import ./tank { Tank }

// After its rest, a microbe in a chain goes on glimmering until this many steps have passed since
// its flash.
const glimmer_steps = 56

// The glow is made by shrinking the light to each of these sizes, and stretching it back.
const glow_sizes: List<Int> = [784, 392, 196, 98, 49, 25]

pub type Picture {
  pen: CanvasRenderingContext2D,
  backdrop: CanvasRenderingContext2D,
  glows: List<CanvasRenderingContext2D>,
  screen: Screen = Screen { width: 0.0, height: 0.0 },
  poses: Poses = Poses {},
}

pub fn Picture.new(canvas: HTMLCanvasElement) -> Picture {
  Picture { pen: pen_of(canvas), backdrop: spare_pen(), glows: glow_sizes.map(_ => spare_pen()) }
}

fn pen_of(canvas: HTMLCanvasElement) -> CanvasRenderingContext2D {
  canvas.get_context("2d") else panic("a canvas has a 2D context")
}

fn spare_pen() -> CanvasRenderingContext2D { pen_of(document.create_element("canvas")) }

fn resize(pen: CanvasRenderingContext2D, screen: Screen, scale: F64) {
  pen.canvas.width = (screen.width * scale).round()
  pen.canvas.height = (screen.height * scale).round()
}

// Matches the canvas's pixels to its size on the page, and returns whether that has changed.
pub fn Picture.fit(edit self) -> Bool {
  ratio = min(window.device_pixel_ratio, 2.0)
  screen = Screen {
    width: max(F64(@pen.canvas.client_width), 16.0) * ratio,
    height: max(F64(@pen.canvas.client_height), 16.0) * ratio,
  }

  if screen == @screen { return false }
  @screen = screen
  resize(@pen, screen, 1.0)
  resize(@backdrop, screen, 1.0)
  for i, glow in @glows {
    resize(glow, screen, F64(glow_sizes[i]) / max(screen.width, screen.height))
  }

  true
}

// Has a pen draw in the tank's own units.
fn Picture.aim(self, pen: CanvasRenderingContext2D, tank: Tank) {
  scale = @screen.scale(tank.mesh.value)
  if @screen.is_upright() {
    pen.set_transform(0, scale, -scale, 0, @screen.width, 0)
  } else {
    pen.set_transform(scale, 0, 0, scale, 0, 0)
  }

  pen.line_cap = :round
}

// Call this whenever the drawing or the canvas's size has changed.
pub fn Picture.redraw_backdrop(edit self, tank: Tank) {
  @poses = Poses.of(tank)
  @aim(@backdrop, tank)
  draw_water(@backdrop, tank.mesh.width, tank.mesh.height)
  for strain in @poses.strains {
    @backdrop.begin_path()
    for body in strain.bodies {
      for other in body.contacts {
        if other < body.cell { continue }
        @backdrop.move_to(body.center.x, body.center.y)
        @backdrop.line_to(@poses.places[other].x, @poses.places[other].y)
      }
    }

    stroke(@backdrop, 0.16, "hsl({strain.species.hue} 60% 15%)")
    @backdrop.begin_path()
    for body in strain.bodies { trace_rod(@backdrop, body) }
    stroke(
      @backdrop,
      0.62,
      "hsl({strain.species.hue} 60% {if strain.is_crowd { 17 } else { 26 }}%)",
    )
  }
}

fn draw_water(pen: CanvasRenderingContext2D, width: F64, height: F64) {
  water = pen.create_radial_gradient(width / 2.0, -height / 2.0, 0, width / 2.0, 0, width * 0.65)
  water.add_color_stop(0, "#0a2438")
  water.add_color_stop(1, "#02060d")
  pen.fill_style = water
  pen.fill_rect(-1, -1, width + 2.0, height + 2.0)
}

fn trace_rod(pen: CanvasRenderingContext2D, body: Body) {
  pen.move_to(body.tail.x, body.tail.y)
  pen.line_to(body.head.x, body.head.y)
}

fn stroke(pen: CanvasRenderingContext2D, width: F64, color: Str) {
  pen.line_width = width
  pen.stroke_style = color
  pen.stroke()
}

// `moment` is how far the clock has gone toward the next step, from 0 to 1.
pub fn Picture.draw(self, tank: Tank, moment: F64) {
  @pen.reset_transform()
  @pen.global_composite_operation = :source_over
  @pen.fill_style = "black"
  @pen.fill_rect(0, 0, @screen.width + 1.0, @screen.height + 1.0)
  @aim(@pen, tank)
  @draw_light(tank, moment)
  @pen.reset_transform()
  @draw_glow()
  blend(@backdrop, @pen, :screen, 1.0)
}

// Microbes of one strain and one age look the same, so each such batch is one stroke of the pen.
fn Picture.draw_light(self, tank: Tank, moment: F64) {
  for strain in @poses.strains {
    ages = if strain.is_crowd { tank.recovery() } else { glimmer_steps }
    var batches = List.filled(ages, List<Int>())
    for index, body in strain.bodies {
      age = tank.now - tank.cells[body.cell].flashed_at
      if age < ages { batches[age].push(index) }
    }

    for age, batch in reverse batches {
      if batch.is_empty() { continue }
      @pen.begin_path()
      for index in batch { trace_rod(@pen, strain.bodies[index]) }
      stroke_light(@pen, strain, F64(age) + moment, F64(tank.recovery()))
    }
  }
}

// A flash is pale. It deepens in color as it fades, and has faded when the rest is over. A crowd
// shines less brightly than a chain, or its glow would be a white blot.
fn stroke_light(pen: CanvasRenderingContext2D, strain: Strain, age: F64, recovery: F64) {
  flash = max(1.0 - age / recovery, 0.0)
  glimmer = 1.0 - age / F64(glimmer_steps)
  (width, lightness) = if strain.is_crowd {
    (0.55 + 0.4 * flash, 74.0 * flash * flash)
  } else {
    (0.62 + 0.65 * flash, 13.0 * glimmer * glimmer + 70.0 * flash * flash.sqrt())
  }

  hue = F64(strain.species.hue) + strain.species.drift * (0.8 - flash)
  stroke(pen, width, "hsl({hue} 100% {lightness}%)")
}

fn Picture.draw_glow(self) {
  blend(@pen, @glows[0], :copy_value, 1.0)
  for i in 1..@glows.size { blend(@glows[i - 1], @glows[i], :copy_value, 1.0) }
  for i in reverse 3..@glows.size { blend(@glows[i], @glows[i - 1], :screen, 0.95) }
  blend(@glows[2], @glows[1], :copy_value, 1.0)
  blend(@glows[1], @pen, :screen, 0.72)
}

// Stretches one canvas over the whole of another.
fn blend(
  from: CanvasRenderingContext2D,
  onto: CanvasRenderingContext2D,
  way: GlobalCompositeOperation,
  strength: F64,
) {
  onto.global_composite_operation = way
  onto.global_alpha = strength
  onto.draw_image(from.canvas, 0, 0, onto.canvas.width, onto.canvas.height)
  onto.global_alpha = 1
}
