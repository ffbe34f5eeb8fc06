import ./aim { Aim }
import ./day { Day }
import ./motion { Motion, tick_seconds, ticks_per_second }
import ./field { Barn, Field }
import ./field_aims
import ./ground { Facet, Ground }
import ./vector { Vector }

// An even slope with nothing on it, and its barn out of the way in the north-east corner.
pub fn bare_field(slope: Vector = Vector {}) -> Field {
  Field {
    ground: Ground.survey(point => point.dot(slope)),
    barn: Barn { door: Vector(70.0, 8.0), outward: Vector(-1.0, 0.0) },
    bales: [Vector(10.0, 25.0)],
  }
}

// The page begins a field with each bale facing the barn's door.
pub fn first_morning(field: Field) -> Day {
  var today = Day(field)
  for index, aim in field_aims.restore(none, field) { today.turn(index, aim) }
  today
}

// The longest rolls, which creep for a while before they run away, take a minute and a half.
pub const longest_roll = 120 * ticks_per_second

// Pushes a bale, and returns its motion after each tick, until it stops or has had this many.
pub fn roll(edit today: Day, index: Size, aim: Aim, ticks: Int = longest_roll) -> List<Motion> {
  expect today.push(index, aim)
  var path = List<Motion>()
  while path.size < ticks and today.rolling_bale() is not none {
    _ = today.tick()
    path.push(today.bales[index].motion)
  }

  path
}

pub fn roll_out(edit today: Day, index: Size, aim: Aim) {
  _ = roll(edit today, index, aim)
  expect today.rolling_bale() is none
}

// Gives the first bales these pushes, in order.
pub fn play(field: Field, aims: [Aim]) -> Day {
  var today = Day(field)
  for index, aim in aims { roll_out(edit today, index, aim) }
  today
}

// In one tick a bale rolls as far as its speed takes it, and may be shoved about as far again. One
// that has stopped between a tree and a hedge then settles by up to half a centimeter.
pub fn expect_no_leap(before: Motion, after: Motion) {
  most = 2.0 * before.velocity.length() * tick_seconds + 0.01
  expect before.position.distance_to(after.position) <= most
}

// Ground whose slope changes from each facet to the next.
pub fn rough_ground() -> Ground {
  Ground.survey(point => 0.1 * (point.x * 1.7 + point.y * point.y).sin())
}

// A point that's well inside a facet.
pub fn middle_of(facet: Facet) -> Vector {
  (a, b, c) = facet.corners()
  (a.position() + b.position() + c.position()) / 3.0
}
