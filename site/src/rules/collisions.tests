import ./aim { Aim }
import ./bale { Fate }
import ./field { Barn, Pond }
import ./helpers { bare_field, expect_no_leap, play }
import ./shapes { Patch }

// What's heard when a bale is this far west of a fence that runs from north to south.
fn at_a_fence(gap: F64, velocity: Vector) -> List<Happening> {
  field = Field { ..bare_field(), fence_sections: [Line(Vector(20.0, 23.0), Vector(20.0, 27.0))] }
  var moving = Motion { position: Vector(20.0 - gap, 25.0), velocity }
  var fences = Fences(1)
  collide(edit moving, edit fences, field, [])
}

test "a fence breaks from either side, for a bale that touches it at over 3 meters a second" {
  side = each(-1.0, 1.0)
  expect at_a_fence(1.29 * side, Vector(3.01 * side, 0.0)) == [:crack]
  expect at_a_fence(1.29 * side, Vector(2.99 * side, 0.0)) == [:thump]
  expect at_a_fence(1.31 * side, Vector(9.0 * side, 0.0)).is_empty()
}

test "a fast bale doesn't break a fence by grazing it, or by leaving it" {
  expect at_a_fence(1.29, Vector(2.0, 9.0)) == [:thump]
  expect at_a_fence(1.29, Vector(-9.0, 0.0)).is_empty()
}

// A bale that has just sunk into something that runs from north to south, coming from the west.
// It's at most 60 cm from `corner`, and at any speed and slant.
fn arriving_near(corner: Vector, girth: F64, offset: i8, closing: u8, sliding: i8) -> Motion {
  velocity = Vector(0.25 + F64(closing % 16) / 2.0, F64(sliding % 10))
  gap = motion.radius + girth - velocity.x / 120.0
  Motion { position: corner + Vector(-gap, F64(offset % 30) / 50.0 + 0.01), velocity }
}

test "beside a post, a fence breaks or turns a bale just as one long rail would" (
  offset: i8,
  closing: u8,
  sliding: i8,
) {
  (north, post, south) = (Vector(20.0, 21.0), Vector(20.0, 25.0), Vector(20.0, 29.0))
  rail = each(Line(north, south), Line(south, north))
  start = arriving_near(post, 0.1, offset, closing, sliding)
  var (at_rail, at_fence) = (copy start, copy start)
  var (whole, jointed) = (Fences(1), Fences(2))
  field = Field { ..bare_field(), fence_sections: rail.divide(4.0) }
  _ = collide(edit at_rail, edit whole, Field { ..field, fence_sections: [rail] }, [])
  _ = collide(edit at_fence, edit jointed, field, [])

  beside = if (start.position.y < post.y) == (rail.from == north) { 0 } else { 1 }
  expect jointed.is_down[beside] == (start.velocity.x > 3.0) and jointed.bill == whole.bill
  expect at_fence.velocity.distance_to(at_rail.velocity) < 1e-9
}

test "beside a corner of the barn, a wall turns a bale just as its middle would" (
  offset: i8,
  closing: u8,
  sliding: i8,
) {
  // The back wall runs from (30, 20) to (30, 30).
  field = Field {
    ..bare_field(),
    barn: Barn { door: Vector(37.0, 25.0), outward: Vector(1.0, 0.0) },
  }

  var at_end = arriving_near(Vector(30.0, each(20.6, 29.4)), 0.2, offset, closing, sliding)
  var at_middle = arriving_near(Vector(30.0, 25.0), 0.2, offset, closing, sliding)
  var fences = Fences(0)
  _ = collide(edit at_end, edit fences, field, [])
  _ = collide(edit at_middle, edit fences, field, [])
  expect at_end.velocity.x < 0.0 and at_end.velocity.distance_to(at_middle.velocity) < 1e-9
}

// A bale that faces east near (10, 25), and has come by this fate in the usual way.
fn bale_with(fate: Fate) -> Bale {
  start = Vector(10.0, 25.0)
  if fate == :waiting { return Bale(start) }
  field = match fate {
    :tipped => bare_field(slope: Vector(0.0, 0.3))
    :sunk => Field { ..bare_field(), ponds: [Pond { name: "Mere", water: Patch(start, 4.0, 4.0) }] }
    :delivered => Field { ..bare_field(), barn: Barn { door: start, outward: Vector(-1.0, 0.0) } }
    else => bare_field()
  }

  bale = play(field, [Aim(90, 10)]).bales[0]
  expect bale.fate == fate
  bale
}

// Sends a bale at another from this far away, at 4 meters a second. The result is how fast it's
// then going away, which is negative if it's still coming.
fn rebound(other: Bale, offset: Vector) -> F64 {
  var moving = Motion { position: other.motion.position + offset, velocity: offset.unit() * -4.0 }
  var fences = Fences(0)
  _ = collide(edit moving, edit fences, bare_field(), [other])
  moving.velocity.dot(offset.unit())
}

test "every bale that's left in the field is a bumper, from every side" {
  other = bale_with(each(Fate.waiting, :stranded, :tipped, :sunk))
  side = Vector.along(each(0.0, 90.0, 180.0, 270.0).to_radians())
  expect rebound(other, side * 2.39).is_near(3.4, 1e-3)
  expect rebound(other, side * 2.41).is_near(-4.0, 1e-9)
}

test "a bale on its side has corners, and one on its end is round" {
  aslant = Vector(1.9, 1.9)
  expect rebound(bale_with(each(Fate.waiting, :stranded, :sunk)), aslant) > 0.0
  expect rebound(bale_with(:tipped), aslant) < 0.0
}

test "however it lies against another, a bale moves off without a leap, and never through it" (
  lying: Aim,
  side: Aim,
  push: Aim,
) {
  field = bare_field()
  var other = Bale(Vector(30.0, 25.0))
  other.turn(lying.heading())
  var moving = Motion {
    position: other.motion.position + side.arrow().unit() * 2.4,
    velocity: push.velocity(),
    heading: push.heading(),
  }

  var fences = Fences(0)
  for _ in 0..120 {
    before = copy moving
    moving.roll(field)
    _ = collide(edit moving, edit fences, field, [other])
    expect_no_leap(before, moving)
    expect moving.position.distance_to(other.motion.position) > 2.39
  }
}

test "a delivered bale is in nobody's way" {
  expect rebound(bale_with(:delivered), Vector(2.0, 0.0)) == -4.0
}
