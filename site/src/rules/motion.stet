// How a heavy cylinder moves. It rolls freely one way, skids reluctantly the other, and swings
// round when one end is held back. Distances are in meters, times in seconds and angles in radians.
import math { pi }
import ./field { Field }
import ./ground { Ground }
import ./vector { Vector }

// Time moves in fixed ticks, so that the same push ends the same way at any frame rate.
pub const ticks_per_second = 120
pub const tick_seconds = 1.0 / F64(ticks_per_second)

// A bale is as long as it's wide, so this is also how far each end is from its middle.
pub const radius = 1.2
pub const corner_radius = 0.25

const gravity = 9.8
const air_drag = 0.004

// Hay sags as it slows, so a bale either stops or runs away, and seldom creeps for long.
const sag_drag = 0.35

// Sideways, a bale at rest grips any slope that it can stand on. The grip loosens as it rolls.
const side_grip = 3.0
const side_drag = 2.0

// These say how sharply it's turned by a dragging end and by a side slope, and how soon it
// steadies.
const drag_leverage = 0.8
const downhill_steering = 0.5
const swing_damping = 3.0

pub data Motion {
  position: Vector,
  velocity: Vector = Vector {},
  // The direction in which it rolls, forward or backward, and how fast that's turning clockwise.
  heading: F64 = 0.0,
  swing: F64 = 0.0,
  // How far it has rolled forward, which is what turns the straw in the picture.
  rolled: F64 = 0.0,
}

pub fn Motion.forward(self) -> Vector { Vector.along(@heading) }

// The left end, and then the right.
pub fn Motion.ends(self) -> [Vector; 2] {
  half_axle = @forward().right() * radius
  [@position - half_axle, @position + half_axle]
}

// Friction can bring a speed to zero, but never reverses it.
fn braked(speed: F64, friction: F64) -> F64 {
  max(speed.abs() - friction * tick_seconds, 0.0).copysign(speed)
}

fn own_drag(speed: F64) -> F64 { air_drag * speed * speed + sag_drag / (1.0 + speed * speed) }

// Moves on by one tick, as if nothing were in the way.
pub fn Motion.roll(edit self, field: Field) {
  claim Ground.slope_at.calls.size == 1
  claim before Ground.slope_at(land, point) {
    identical(land, field.ground) and identical(point, old @position)
  }

  forward = @forward()
  right = forward.right()
  slope = field.ground.slope_at(@position)
  [left_end, right_end] = @ends()
  (left_drag, right_drag) = (field.surface_at(left_end).drag, field.surface_at(right_end).drag)

  pulled = @velocity - slope * (gravity * tick_seconds)
  (ahead, aside) = (pulled.dot(forward), pulled.dot(right))
  rolling = braked(ahead, (left_drag + right_drag) / 2.0 + own_drag(ahead))
  skidding = braked(aside, side_grip / (1.0 + rolling.abs()) + side_drag * aside.abs())

  dragged_round = (right_drag - left_drag) * rolling.clamp(-1.0, 1.0) * drag_leverage
  led_downhill = -slope.dot(right) * rolling * downhill_steering
  @swing += (dragged_round + led_downhill - @swing * swing_damping) * tick_seconds

  @velocity = forward * rolling + right * skidding
  @position += @velocity * tick_seconds
  @heading += @swing * tick_seconds
  @rolled += rolling * tick_seconds
}

// How fast it's heading for a point. This is negative if it's moving away.
pub fn Motion.speed_toward(self, point: Vector) -> F64 { @velocity.dot((point - @position).unit()) }

// Whether it overlaps something round. In a collision, the bale counts as round too.
pub fn Motion.touches(self, center: Vector, girth: F64) -> Bool {
  @position.distance_to(center) < radius + girth
}

// Bounces off something round, keeping the share `spring` of the speed at which they met.
pub fn Motion.bounce(edit self, center: Vector, girth: F64, spring: F64) {
  away = (@position - center).unit()
  impact = @speed_toward(center)
  @position = center + away * (radius + girth)
  if impact <= 0.0 { return }

  // The knock also swings it, by just enough that it ends up rolling the way that it was sent.
  before = @slip_angle()
  @velocity += away * (impact * (1.0 + spring))
  @swing += (@slip_angle() - before) * swing_damping * min(impact, 1.0)
}

// The smallest turn that would have it rolling, forward or backward, the way that it's traveling.
fn Motion.slip_angle(self) -> F64 {
  (@velocity.angle() - @heading + pi / 2.0).floor_mod(pi) - pi / 2.0
}
