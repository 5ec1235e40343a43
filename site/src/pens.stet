// The few things that this page does with a canvas.
import browser
import ./bodies { Body }
import ./mesh { Mesh }
import ./screen { Screen }

pub type Pen = CanvasRenderingContext2D

pub fn pen_of(canvas: HTMLCanvasElement) -> Pen {
  canvas.get_context("2d") else panic("a canvas has a 2D context")
}

// A pen for a canvas that isn't on the page.
pub fn spare_pen() -> Pen { pen_of(document.create_element("canvas")) }

pub fn resize(pen: Pen, screen: Screen, scale: F64 = 1.0) {
  pen.canvas.width = max((screen.width * scale).round(), 1.0)
  pen.canvas.height = max((screen.height * scale).round(), 1.0)
}

// Has a pen draw in the tank's own units.
pub fn aim(pen: Pen, screen: Screen, mesh: Mesh) {
  scale = screen.scale(mesh)
  if screen.is_upright() {
    pen.set_transform(0, scale, -scale, 0, screen.width, 0)
  } else {
    pen.set_transform(scale, 0, 0, scale, 0, 0)
  }

  pen.line_cap = :round
}

pub fn trace_rod(pen: Pen, body: Body) {
  pen.move_to(body.tail.x, body.tail.y)
  pen.line_to(body.head.x, body.head.y)
}

pub fn stroke(pen: Pen, width: F64, color: Str) {
  pen.line_width = width
  pen.stroke_style = color
  pen.stroke()
}

// Stretches one canvas over the whole of another.
pub fn blend(from: Pen, onto: Pen, way: GlobalCompositeOperation, strength: F64 = 1.0) {
  onto.global_composite_operation = way
  onto.global_alpha = strength
  onto.draw_image(from.canvas, 0, 0, onto.canvas.width, onto.canvas.height)
  onto.global_alpha = 1
}
