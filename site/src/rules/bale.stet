// A bale waits, gets one push, rolls, and meets its fate. No other file can move or change one.
import ./aim { Aim }
import ./field { Field }
import ./ground { Ground, facet_under }
import ./motion { Motion, tick_seconds, ticks_per_second }
import ./vector { Vector }

// The steepest side slope that a bale can stand on, which is a rise of one in four.
pub const tipping_limit = 0.25

// A bale has stopped once it has been this slow for half a second. A pause at the top of a climb is
// shorter than that.
const crawling_speed = 0.02
const ticks_to_settle = ticks_per_second / 2

pub type Fate = waiting | rolling | delivered | stranded | tipped | sunk

// How steeply the ground rises from the left end of a bale to its right.
pub fn side_slope(land: Ground, motion: Motion) -> F64 {
  spec slope = land.slope_of(facet_under(motion.position))
  claim identical(result, slope.x * -motion.heading.sin() + slope.y * motion.heading.cos())

  land.slope_at(motion.position).dot(motion.forward().right())
}

pub type Bale {
  pub readonly motion: Motion,
  pub readonly fate: Fate = :waiting,
  idle_ticks: Int = 0,
}
  // A waiting bale has only a place and a heading, so one that's put back is just as it was.
  claim if @fate == :waiting {
    @idle_ticks == 0
      and identical(@motion, Motion { position: @motion.position, heading: @motion.heading })
  }

  claim every pub method {
    if (old self).is_at_rest() { identical(self, old self) }
  }

pub spec fn Bale.is_at_rest(self) -> Bool { @fate != :waiting and @fate != :rolling }

pub spec fn Bale.sets_off_along(self, aim: Aim) -> Bool {
  identical(@motion.velocity, aim.velocity()) and identical(@motion.heading, aim.heading())
}

pub fn Bale.new(position: Vector) -> Bale {
  claim result.fate == :waiting and identical(result.motion.position, position)

  Bale { motion: Motion { position } }
}

pub fn Bale.turn(edit self, heading: F64) {
  claim if old @fate == :waiting { @fate == :waiting } else { identical(self, old self) }
  claim identical(@motion.position, old @motion.position)
  claim if old @fate == :waiting { identical(@motion.heading, heading) }

  if @fate == :waiting { @motion.heading = heading }
}

pub fn Bale.push(edit self, aim: Aim) {
  claim if old @fate == :waiting { @fate == :rolling } else { identical(self, old self) }
  claim identical(@motion.position, old @motion.position)
  claim if old @fate == :waiting { @sets_off_along(aim) }

  if @fate != :waiting { return }
  @motion = Motion { position: @motion.position, velocity: aim.velocity(), heading: aim.heading() }
  @fate = :rolling
}

// Takes a rolling bale to where one tick has brought it, and decides whether it rolls on.
pub fn Bale.move_to(edit self, next: Motion, field: Field) {
  claim if old @fate != :rolling { identical(self, old self) }
  claim if old @fate == :rolling {
    identical(@motion, next)
      and @fate != :waiting
      and (@fate == :tipped) == (side_slope(field.ground, next).abs() > tipping_limit)
  }

  // Hay counts as delivered just when it's in the barn, and none is stranded in water.
  claim if old @fate == :rolling and @fate != :tipped {
    (@fate == :delivered) == field.barn.has(next.position)
  }

  claim if old @fate == :rolling and @fate is :stranded | :sunk {
    (@fate == :sunk) == field.ponds.any(pond => pond.water.has(next.position))
  }

  if @fate != :rolling { return }

  // This goes by distance, because a bale that leans on a wall has a speed but gets nowhere.
  is_idle = @motion.position.distance_to(next.position) < crawling_speed * tick_seconds
  @idle_ticks = if is_idle { @idle_ticks + 1 } else { 0 }
  @motion = next

  if side_slope(field.ground, next).abs() > tipping_limit {
    @fate = :tipped
  } else if field.barn.has(next.position) {
    @fate = :delivered
  } else if @idle_ticks >= ticks_to_settle {
    @fate = if field.surface_at(next.position) == :water { :sunk } else { :stranded }
  }
}

// Every bale that's standing in the field is in the way of the one that's rolling.
pub fn Bale.is_bumper(self) -> Bool {
  claim result == (@fate != :rolling and @fate != :delivered)

  @fate is :waiting | :stranded | :tipped | :sunk
}
