import ./ground { Facet }
import ./helpers { bare_field, middle_of, rough_ground }
import ./shapes { Patch }

const start = Vector(10.0, 25.0)
const eastward = Motion { position: start, velocity: Vector(6.0, 0.0) }

fn after(seconds: Int, take from: Motion, field: Field) -> Motion {
  for _ in 0..seconds * ticks_per_second { from.roll(field) }
  from
}

test "on the level it rolls far and straight, and then stops" {
  end = after(15, eastward, bare_field())

  // The integral of speed over drag, from 0 to 6 meters a second, is 27.47 meters.
  expect end.position.x.is_near(37.47, 0.1) and end.position.y == 25.0
  expect end.velocity.length() == 0.0
}

test "the same shove barely moves it sideways" {
  end = after(15, Motion { ..eastward, heading: pi / 2.0 }, bare_field())
  expect 1.0 < end.position.distance_to(start) < 2.0
}

test "it runs away down a slope that it would stand across" {
  slope = bare_field(slope: Vector(-0.2, 0.0))
  expect after(5, Motion { position: start }, slope).position.x > 25.0
  expect after(5, Motion { position: start, heading: pi / 2.0 }, slope).position == start
}

test "it rolls back from a hill that it can't climb" {
  expect after(4, eastward, bare_field(slope: Vector(0.2, 0.0))).velocity.x < -1.0
}

test "a side slope bends its path downhill, but only gently" {
  end = after(3, eastward, bare_field(slope: Vector(0.0, -0.1)))
  expect 26.0 < end.position.y < 29.0 and 5.0 < end.heading.to_degrees() < 20.0
}

test "it swings toward whichever end meets mud or a molehill" {
  side = each(-1.0, 1.0)
  mud = Field { ..bare_field(), mud: [Patch(Vector(16.0, 25.0 + side * 1.8), 2.0, 1.5)] }
  molehill = Field { ..bare_field(), molehills: [Vector(16.0, 25.0 + side * radius)] }
  expect after(3, eastward, each(mud, molehill)).heading.to_degrees() * side > 15.0
}

test "mud under both ends slows it without turning it" {
  end = after(5, eastward, Field { ..bare_field(), mud: [Patch(start, 20.0, 20.0)] })
  expect end.heading == 0.0 and end.position.x < 15.0
}

test "a glancing bounce turns it onto its new course" {
  var moving = eastward
  moving.bounce(start + Vector(1.0, 2.0), radius, 0.8)
  end = after(2, moving, bare_field())
  expect end.heading.to_degrees() < -35.0 and end.slip_angle().abs() < 0.05
}

test "a bounce never adds speed" (angle: u8, heading: u8) {
  var moving = Motion { ..eastward, heading: F64(heading) }
  moving.bounce(start + Vector.along(F64(angle)) * 2.0, radius, 0.8)
  expect moving.velocity.length() <= 6.0
}

test "it pays in speed for the height that it climbs, whichever way it's going" (
  facet: Facet,
  heading: u8,
) {
  (land, here) = (rough_ground(), middle_of(facet))
  var rough = Motion {
    position: here,
    velocity: Vector.along(F64(heading)) * 6.0,
    heading: F64(heading),
  }

  var level = copy rough
  rough.roll(Field { ..bare_field(), ground: land })
  level.roll(bare_field())

  lost = (level.velocity.dot(level.velocity) - rough.velocity.dot(rough.velocity)) / 2.0
  expect lost.is_near(9.8 * (land.height_at(rough.position) - land.height_at(here)), 1e-3)
}
