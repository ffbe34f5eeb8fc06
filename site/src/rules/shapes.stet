// The outlines of things on the farm. Each is used both to draw the thing and to run into it.
import math { tau }
import ./vector { Vector }

pub data Line { from: Vector, to: Vector }

pub fn Line.new(from: Vector, to: Vector) -> Line { Line { from, to } }

pub fn Line.at(self, share: F64) -> Vector { @from.toward(@to, share) }

pub fn Line.nearest_to(self, point: Vector) -> Vector {
  span = @to - @from
  if span == Vector {} { return @from }
  @at(((point - @from).dot(span) / span.dot(span)).clamp(0.0, 1.0))
}

// Cuts the line into equal pieces, of as near to `length` as will fit.
pub fn Line.divide(self, length: F64) -> List<Line> {
  count = (@from.distance_to(@to) / length).round().to_int_clamped(1, 1000)
  List.filled_by(count, i => Line(@at(F64(i) / F64(count)), @at(F64(i + 1) / F64(count))))
}

// A pond or a patch of mud, which is an oval with a wavy edge.
pub data Patch { center: Vector, radii: Vector }

pub fn Patch.new(center: Vector, east_west: F64, north_south: F64) -> Patch {
  Patch { center, radii: Vector(east_west, north_south) }
}

// The waves depend on where the patch is, so that no two look alike.
fn Patch.waviness(self, angle: F64) -> F64 {
  1.0 + 0.09 * (3.0 * angle + @center.x).sin() + 0.04 * (5.0 * angle + @center.y).sin()
}

// This is 0 at the center, 1 at the edge, and more outside.
pub fn Patch.remoteness(self, point: Vector) -> F64 {
  offset = Vector((point.x - @center.x) / @radii.x, (point.y - @center.y) / @radii.y)
  offset.length() / @waviness(offset.angle())
}

pub fn Patch.has(self, point: Vector) -> Bool { @remoteness(point) < 1.0 }

pub fn Patch.point_at(self, angle: F64, remoteness: F64) -> Vector {
  offset = Vector.along(angle) * (@waviness(angle) * remoteness)
  @center + Vector(offset.x * @radii.x, offset.y * @radii.y)
}

pub fn Patch.outline(self, remoteness: F64 = 1.0) -> List<Vector> {
  List.filled_by(72, i => @point_at(tau * F64(i) / 72.0, remoteness))
}
