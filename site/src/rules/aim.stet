// The player's one decision about a bale. It's in whole numbers, so a push can be repeated exactly.
import json { Json }
import ./vector { Vector }

// Degrees clockwise from north, as on a compass.
pub type Bearing = Int where 0 <= it < 360

pub const weakest = 10
pub const strongest = 100
pub type Strength = Int where weakest <= it <= strongest

const top_speed = 10.0

// The length in meters of the arrow that stands for the strongest push.
const longest_arrow = 16.0

pub data Aim { bearing: Bearing, strength: Strength }
pub Aim is Json { is_saved = true }

pub fn Aim.new(bearing: Bearing, strength: Strength) -> Aim { Aim { bearing, strength } }

pub fn Aim.heading(self) -> F64 { F64(@bearing - 90).to_radians() }
pub fn Aim.velocity(self) -> Vector { @scaled_to(top_speed) }
pub fn Aim.arrow(self) -> Vector { @scaled_to(longest_arrow) }

fn Aim.scaled_to(self, most: F64) -> Vector {
  Vector.along(@heading()) * (most * F64(@strength) / F64(strongest))
}

// The aim whose arrow comes nearest to this one.
pub fn Aim.from_arrow(arrow: Vector) -> Aim {
  degrees = arrow.angle().to_degrees().round().to_int_clamped(-180, 180)
  strength = (arrow.length() / longest_arrow * F64(strongest)).round()
  Aim((degrees + 90).floor_mod(360), strength.to_int_clamped(weakest, strongest))
}

pub fn Aim.adjusted(self, turn: Int = 0, harder: Int = 0) -> Aim {
  Aim((@bearing + turn).floor_mod(360), (@strength + harder).clamp(weakest, strongest))
}
