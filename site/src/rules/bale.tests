import ./field { Pond }
import ./ground { Facet }
import ./helpers { bare_field, middle_of, rough_ground }
import ./shapes { Patch }

fn rolled(field: Field, aim: Aim, ticks: Int, from: Vector = Vector(30.0, 25.0)) -> Bale {
  var bale = Bale(from)
  bale.push(aim)
  for _ in 0..ticks {
    var next = copy bale.motion
    next.roll(field)
    bale.move_to(next, field)
  }

  bale
}

test "it stands a side slope of exactly one in four, and tips on any more, to either side" {
  side = each(-1.0, 1.0)
  expect rolled(bare_field(slope: Vector(0.0, 0.25 * side)), Aim(90, 50), 1).fate == :rolling
  expect rolled(bare_field(slope: Vector(0.0, 0.251 * side)), Aim(90, 50), 1).fate == :tipped
}

test "a steep hill is safe to go up or down, within 30 degrees of straight" {
  steep = bare_field(slope: Vector(0.5, 0.0))
  for bearing in [61, 90, 119, 270] { expect rolled(steep, Aim(bearing, 50), 1).fate == :rolling }
  for bearing in [0, 59, 121, 301] { expect rolled(steep, Aim(bearing, 50), 1).fate == :tipped }
}

test "it's stranded when it stops, but not when it pauses at the top of a climb" {
  expect rolled(bare_field(), Aim(90, 20), 600).fate == :stranded
  climber = rolled(bare_field(slope: Vector(0.1, 0.0)), Aim(90, 20), 1200)
  expect climber.fate == :rolling and climber.motion.position.x < 30.0
}

test "it's delivered as it crosses the barn's threshold" {
  bale = rolled(bare_field(), Aim(90, 60), 600, from: Vector(60.0, 8.0))
  expect bale.fate == :delivered and bale.motion.position.x.is_near(70.0, 0.1)
}

test "it sinks if it stops in a pond" {
  pond = Pond { name: "Dew Pond", water: Patch(Vector(40.0, 25.0), 6.0, 6.0) }
  expect rolled(Field { ..bare_field(), ponds: [pond] }, Aim(90, 60), 600).fate == :sunk
}

test "the side slope is how fast the ground rises along the axle, toward the right end" (
  facet: Facet,
  aim: Aim,
) {
  (land, here) = (rough_ground(), middle_of(facet))
  to_the_right = aim.adjusted(turn: 90).arrow().unit() * 0.1
  rise = land.height_at(here + to_the_right) - land.height_at(here - to_the_right)
  lying = Motion { position: here, heading: aim.heading() }
  expect side_slope(land, lying).is_near(rise / 0.2, 1e-9)
  expect lying.ends()[0].distance_to(here - to_the_right * 12.0) < 1e-9
  expect lying.ends()[1].distance_to(here + to_the_right * 12.0) < 1e-9
}
