// A small picture of a drawing, the same way up as the tank.
import browser
import ./drawing { Drawing }
import ./hand
import ./pens
import ./screen { Screen }
import ./show
import ./species { Species }

pub view Thumbnail(drawing: Drawing) {
  <canvas
    class="thumbnail"
    aria-hidden="true"
    key={(copy drawing.microbes, drawing.beacons.keys())}
    on.mount={draw(element, drawing)}
  ></canvas>
}

// A unit of the tank is one pixel. A microbe takes four, so that a thread still shows.
fn draw(canvas: HTMLCanvasElement, drawing: Drawing) {
  (pen, mesh) = (pens.pen_of(canvas), show.tank.mesh.value)
  screen = if hand.screen_of_canvas().is_upright() {
    Screen { width: mesh.height, height: mesh.width }
  } else {
    Screen { width: mesh.width, height: mesh.height }
  }

  pens.resize(pen, screen)
  pens.aim(pen, screen, mesh)
  for species in Species.all {
    pen.fill_style = species.swatch
    for cell, painted in drawing.microbes {
      if painted != species { continue }
      point = mesh.point(cell)
      pen.fill_rect(point.x.round() - 1.0, point.y.round() - 1.0, 2, 2)
    }
  }

  pen.fill_style = "white"
  for cell, _ in drawing.beacons {
    point = mesh.point(cell)
    pen.fill_rect(point.x.round() - 3.0, point.y.round() - 3.0, 6, 6)
  }
}
