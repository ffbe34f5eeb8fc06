// How the field is fitted to a canvas.
import ./rules/ground { extent }
import ./rules/vector { Vector }

// The size of the canvas, in pixels.
pub data Camera { width: F64, height: F64 }

pub fn Camera.pixels_per_meter(self) -> F64 { @width / extent.x }

pub fn Camera.to_field(self, pixel: Vector) -> Vector { pixel / @pixels_per_meter() }

// The point of the field that's this far above another on the screen.
pub fn Camera.above(self, point: Vector, meters: F64) -> Vector { point - Vector(0.0, meters) }
