// How the field is fitted to a canvas. On one that's taller than it's wide, as on a phone, the
// field is given a quarter turn, so that east is at the top.
import math { pi }
import ./rules/ground { extent }
import ./rules/vector { Vector }

// The size of the canvas, in pixels.
pub data Camera { width: F64, height: F64 }

fn Camera.is_turned(self) -> Bool { @height > @width }

pub fn Camera.rotation(self) -> F64 {
  if @is_turned() { -pi / 2.0 } else { 0.0 }
}

pub fn Camera.pixels_per_meter(self) -> F64 { max(@width, @height) / extent.x }

pub fn Camera.size_in_meters(self) -> Vector { Vector(@width, @height) / @pixels_per_meter() }

// The pixel at the field's north-west corner.
pub fn Camera.origin(self) -> Vector {
  Vector(0.0, if @is_turned() { @height } else { 0.0 })
}

// Turns a direction on the screen into one in the field.
fn Camera.unturned(self, offset: Vector) -> Vector {
  if @is_turned() { offset.right() } else { offset }
}

pub fn Camera.to_field(self, pixel: Vector) -> Vector {
  @unturned(pixel - @origin()) / @pixels_per_meter()
}

// Where a point of the field is on the screen, in meters from the canvas's top left corner.
pub fn Camera.as_seen(self, point: Vector) -> Vector {
  if @is_turned() { Vector(point.y, @size_in_meters().y - point.x) } else { point }
}
