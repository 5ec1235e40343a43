// Relates the tank to a canvas. On an upright screen the tank is stood on end, so that one drawing
// suits both a phone and a desk.
import ./mesh { Mesh }
import ./point { Point }

pub data Screen { width: F64, height: F64 }

pub fn Screen.is_upright(self) -> Bool { @height > @width }

// The number of pixels in one of the tank's units.
pub fn Screen.scale(self, mesh: Mesh) -> F64 { max(@width, @height) / mesh.width }

pub fn Screen.to_tank(self, mesh: Mesh, pixel: Point) -> Point {
  turned = if @is_upright() { Point { x: pixel.y, y: @width - pixel.x } } else { pixel }
  turned / @scale(mesh)
}

pub fn Screen.to_tank_direction(self, direction: Point) -> Point {
  if @is_upright() { Point { x: direction.y, y: -direction.x } } else { direction }
}
