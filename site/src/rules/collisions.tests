import ./helpers { bare_field }

// What's heard when a bale is this far west of a fence that runs from north to south.
fn at_a_fence(gap: F64, velocity: Vector) -> List<Happening> {
  field = Field { ..bare_field(), fence_sections: [Line(Vector(20.0, 23.0), Vector(20.0, 27.0))] }
  var moving = Motion { position: Vector(20.0 - gap, 25.0), velocity }
  var fences = Fences(1)
  collide(edit moving, edit fences, field, [])
}

test "a fence breaks from either side, for a bale that touches it at over 3 meters a second" {
  side = each(-1.0, 1.0)
  expect at_a_fence(1.29 * side, Vector(3.01 * side, 0.0)) == [:crack]
  expect at_a_fence(1.29 * side, Vector(2.99 * side, 0.0)) == [:thump]
  expect at_a_fence(1.31 * side, Vector(9.0 * side, 0.0)).is_empty()
}

test "a fast bale doesn't break a fence by grazing it, or by leaving it" {
  expect at_a_fence(1.29, Vector(2.0, 9.0)) == [:thump]
  expect at_a_fence(1.29, Vector(-9.0, 0.0)).is_empty()
}
