// The water and the unlit microbes. They seldom change and are slow to draw, so they're kept on a
// canvas of their own, and a stroke redraws only the part that's near it.
import browser
import ./bodies { Poses, Strain }
import ./drawing { Microbes }
import ./mesh { Mesh, longest_link }
import ./pens { Pen }
import ./point { Point }
import ./screen { Screen }
import ./species { Species }
import ./tank { Tank }

// A change to one cell can move the microbes that are up to about this far from it.
const sway = 7.0

// `microbes` and `screen` are those that the canvas shows.
pub type Backdrop { pub readonly pen: Pen, microbes: Microbes = [], screen: Screen? = none }

pub fn Backdrop.new() -> Backdrop { Backdrop { pen: pens.spare_pen() } }

pub fn Backdrop.update(edit self, tank: Tank, poses: Poses, screen: Screen) {
  mesh = tank.mesh.value
  microbes = tank.microbes()
  if screen != @screen {
    pens.resize(@pen, screen)
    @draw(Area { from: Point {}, to: mesh.center() * 2.0 }.widened(1.0), mesh, poses, screen)
  } else if changed_area(mesh, @microbes, microbes) is some(area) {
    @draw(area.widened(sway).on_whole_pixels(screen.scale(mesh)), mesh, poses, screen)
  }

  @microbes = microbes
  @screen = screen
}

fn Backdrop.draw(self, area: Area, mesh: Mesh, poses: Poses, screen: Screen) {
  @pen.save()
  pens.aim(@pen, screen, mesh)
  @pen.begin_path()
  @pen.rect(area.from.x, area.from.y, area.to.x - area.from.x, area.to.y - area.from.y)
  @pen.clip()
  @pen.fill_style = water(@pen, mesh)
  @pen.fill()
  for strain in poses.strains {
    draw_strain(@pen, strain, poses.places, area.widened(longest_link))
  }

  @pen.restore()
}

// Daylight reaches a little way down from the top.
fn water(pen: Pen, mesh: Mesh) -> CanvasGradient {
  middle = mesh.center()
  gradient = pen.create_radial_gradient(middle.x, -middle.y, 0, middle.x, 0, mesh.width * 0.65)
  gradient.add_color_stop(0, "#0a2438")
  gradient.add_color_stop(1, "#02060d")
  gradient
}

// A thread joins each two microbes that touch, so what looks joined is joined.
fn draw_strain(pen: Pen, strain: Strain, places: [Point], area: Area) {
  pen.begin_path()
  for body in strain.bodies {
    if not area.contains(body.center) { continue }
    for other in body.contacts {
      if other < body.cell { continue }
      pen.move_to(body.center.x, body.center.y)
      pen.line_to(places[other].x, places[other].y)
    }
  }

  pens.stroke(pen, 0.16, unlit_color(strain.species, 0.58))
  pen.begin_path()
  for body in strain.bodies {
    if area.contains(body.center) { pens.trace_rod(pen, body) }
  }

  pens.stroke(pen, 0.62, unlit_color(strain.species, if strain.is_crowd { 0.65 } else { 1.0 }))
}

// `strength` is 1 for a microbe in a chain, and less for what's fainter.
fn unlit_color(species: Species, strength: F64) -> Text {
  "hsl({species.hue} {species.saturation}% {species.lightness * strength}%)"
}

// A rectangle, from its top left corner to its bottom right.
data Area { from: Point, to: Point }

fn changed_area(mesh: Mesh, before: Microbes, after: Microbes) -> Area? {
  var changed: Area? = none
  for cell, species in after {
    if species == before[cell] { continue }
    point = mesh.point(cell)
    (from, to) = (changed?.from else point, changed?.to else point)
    changed = Area {
      from: Point { x: min(from.x, point.x), y: min(from.y, point.y) },
      to: Point { x: max(to.x, point.x), y: max(to.y, point.y) },
    }
  }

  changed
}

fn Area.contains(self, point: Point) -> Bool {
  @from.x <= point.x <= @to.x and @from.y <= point.y <= @to.y
}

fn Area.widened(self, margin: F64) -> Area {
  Area { from: @from - Point { x: margin, y: margin }, to: @to + Point { x: margin, y: margin } }
}

// An edge that ran through the middle of a pixel would leave a seam.
fn Area.on_whole_pixels(self, scale: F64) -> Area {
  Area {
    from: Point { x: (@from.x * scale).floor(), y: (@from.y * scale).floor() } / scale,
    to: Point { x: (@to.x * scale).ceil(), y: (@to.y * scale).ceil() } / scale,
  }
}
