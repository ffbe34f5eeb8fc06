import ./field { Pond }
import ./ground { Ground }
import ./helpers { bare_field, play, roll, roll_out }
import ./shapes { Line, Patch }
import ./vector { Vector }

// Its fence runs from north to south, with posts at y = 19, 23, 27 and 31.
fn fenced_field(bales: [Vector]) -> Field {
  fence = Line(Vector(20.0, 19.0), Vector(20.0, 31.0))
  Field { ..bare_field(), bales, fence_sections: fence.divide(4.0) }
}

test "a fast bale flattens the section that it hits, and rolls on" {
  today = play(fenced_field([Vector(10.0, 25.0)]), [Aim(90, 70)])
  expect today.fences.is_down == [false, true, false] and today.fences.bill == 15
  expect today.bales[0].motion.position.x > 30.0
}

test "a bale that hits a post takes the sections on both sides" {
  today = play(fenced_field([Vector(10.0, 23.0)]), [Aim(90, 70)])
  expect today.fences.is_down == [true, true, false] and today.fences.bill == 30
}

test "a slow bale is turned back, free of charge" {
  today = play(fenced_field([Vector(10.0, 25.0)]), [Aim(90, 40)])
  expect today.fences.bill == 0 and today.bales[0].motion.position.x < 18.5
}

test "a second bale goes through the gap without slowing or paying" {
  field = fenced_field([Vector(14.0, 25.0), Vector(10.0, 25.0)])
  today = play(field, [Aim(90, 100), Aim(90, 60)])
  expect today.fences.bill == 15 and today.bales[1].motion.position.x.is_near(37.47, 0.1)
}

test "a stranded bale deflects the next one, and doesn't budge" {
  field = Field { ..bare_field(), bales: [Vector(14.0, 26.5), Vector(10.0, 25.0)] }
  stranded = play(field, [Aim(90, 30)]).bales[0]
  today = play(field, [Aim(90, 30), Aim(90, 70)])
  expect stranded.fate == :stranded and today.bales[0] == stranded
  expect today.bales[1].motion.position.y < 15.0
}

test "a tipped bale stays put on its hillside when it's hit" {
  field = Field {
    ..bare_field(),
    ground: Ground.survey(point => (point.x - 20.0).clamp(0.0, 5.0) * -0.4),
    bales: [Vector(22.5, 25.0), Vector(10.0, 25.0)],
  }

  tipped = play(field, [Aim(0, 30)]).bales[0]
  today = play(field, [Aim(0, 30), Aim(90, 70)])
  expect tipped.fate == :tipped and today.bales[0] == tipped
  expect today.bales[1].motion.position.x < 20.0
}

test "a delivered bale leaves the doorway clear" {
  field = Field { ..bare_field(), bales: [Vector(60.0, 8.0), Vector(55.0, 8.0)] }
  today = play(field, [Aim(90, 60), Aim(90, 60)])
  expect today.bales.map(it => it.fate) == [:delivered, :delivered] and today.is_over()
}

test "a bale can't get into the barn through a wall, or roll through a tree" {
  beside_barn = Field { ..bare_field(), bales: [Vector(73.0, 20.0)] }
  expect play(beside_barn, [Aim(0, 100)]).bales[0].fate == :stranded
  wooded = Field { ..bare_field(), trees: [Vector(20.0, 25.0)] }
  expect play(wooded, [Aim(90, 100)]).bales[0].motion.position.x < 17.0
}

test "one wet end, left or right, is one visit to a pond" {
  pond = Pond { name: "Dew Pond", water: Patch(Vector(20.0, each(22.0, 28.0)), 3.0, 2.5) }
  today = play(Field { ..bare_field(), ponds: [pond] }, [Aim(90, 100)])
  expect today.visits == [Visit { bale: 0, pond: 0 }] and today.is_soggy(0)
}

// Pushes a bale east from y = 25 for one tick, with a puddle at each of these places on its axle.
fn puddles_visited(places: [F64]) -> List<Size> {
  ponds = places.map(y => Pond { name: "Puddle", water: Patch(Vector(10.0, y), 0.2, 0.2) })
  var today = Day(Field { ..bare_field(), ponds })
  expect today.push(0, Aim(90, 10))
  splashes = today.tick().count(it => it == :splash)
  expect splashes == today.visits.size and today.tick().is_empty()
  today.visits.map(visit => visit.pond)
}

test "water wets either end of a bale or its middle, and not from beyond its ends" {
  for y in [23.8, 25.0, 26.2] { expect puddles_visited([y]) == [0] }
  expect puddles_visited([23.5, 26.5]).is_empty()
}

test "a bale with an end in each of two ponds visits both" {
  expect puddles_visited([23.8, 40.0, 26.2]) == [0, 2]
}

test "a forecast is where the bale really goes, through a fence too" {
  var today = Day(fenced_field([Vector(10.0, 25.0)]))
  forecast = today.forecast(0, Aim(92, 80))
  _ = roll(edit today, 0, Aim(92, 80), ticks: 13 * 24)
  expect forecast.last() == today.bales[0].motion.position and today.fences.bill == 15
}

test "a waiting bale can be turned to send another north or south" {
  var today = Day(Field { ..bare_field(), bales: [Vector(10.0, 25.0), Vector(20.0, 25.0)] })
  (bearing, side) = each((70, 1.0), (110, -1.0))
  today.turn(1, Aim(bearing, 50))
  _ = roll(edit today, 0, Aim(90, 80), ticks: 1200)
  expect (today.bales[0].motion.position.y - 25.0) * side > 5.0
}

test "with no push to take back, nothing changes" {
  morning = Day(bare_field())
  var today = copy morning
  expect today.take_back() is none and today == morning
}

test "taking back stands up just the sections that the latest push broke" {
  field = fenced_field([Vector(14.0, 25.0), Vector(10.0, 29.0)])
  var today = play(field, [Aim(90, 100), Aim(90, 70)])
  expect today.fences.is_down == [false, true, true]
  expect today.take_back() == 1
  expect today.fences.is_down == [false, true, false] and today.fences.bill == 15
  expect today.take_back() == 0
  expect today.fences.bill == 0 and today.bales.map(it => it.motion.position) == field.bales
}

test "a pond stays visited until each bale that has been in it is taken back" {
  pond = Pond { name: "Dew Pond", water: Patch(Vector(20.0, 25.0), 3.0, 3.0) }
  field = Field { ..bare_field(), ponds: [pond], bales: [Vector(10.0, 22.5), Vector(10.0, 27.5)] }
  var today = play(field, [Aim(90, 100), Aim(90, 100)])
  expect today.is_soggy(1) and today.take_back() == 1
  expect today.was_visited(0) and today.is_soggy(0) and not today.is_soggy(1)
  expect today.take_back() == 0 and not today.was_visited(0)
}

// The first bale has gone through the middle section, and the others are waiting at these places.
fn day_with_a_gap(others: [Vector]) -> Day {
  today = play(fenced_field([Vector(14.0, 25.0)] + others), [Aim(90, 100)])
  expect today.fences.is_down == [false, true, false]
  today
}

test "mending puts a section up, and changes nothing else" {
  before = day_with_a_gap([Vector(10.0, 25.0)])
  var today = copy before
  expect today.mend() == 1 and today.fences.is_down == [false, false, false]
  expect today.fences.bill == 15 and today.bales == before.bales and today.pushes == before.pushes
  expect today.mend() == 0
}

test "nothing is mended while a bale rolls, or in the evening" {
  var today = day_with_a_gap([Vector(10.0, 40.0)])
  expect today.mendable() == [1] and today.push(1, Aim(90, 10))
  while not today.is_over() {
    expect today.mend() == 0
    _ = today.tick()
  }

  expect today.mend() == 0 and today.fences.is_down == [false, true, false]
}

test "a section stays down within 1.3 m of a bale's middle, be that beside it or past its end" {
  section = Line(Vector(0.0, 0.0), Vector(4.0, 0.0))
  for (x, y) in [(2.0, 0.0), (2.0, 1.3), (0.5, -1.29), (-1.3, 0.0), (4.9, 0.9)] {
    expect holds_down(Bale(Vector(x, y)), section)
  }

  for (x, y) in [(2.0, 1.301), (0.5, -1.31), (-1.301, 0.0), (5.0, 1.0)] {
    expect not holds_down(Bale(Vector(x, y)), section)
  }
}

test "a bale in the barn holds no section down" {
  doorway = Line(Vector(69.5, 6.0), Vector(69.5, 10.0))
  bales = [Vector(60.0, 8.0), Vector(10.0, 25.0)]
  var today = play(Field { ..bare_field(), bales, fence_sections: [doorway] }, [Aim(90, 100)])
  expect today.bales[0].fate == :delivered and today.bales[0].motion.position.x < 70.2
  expect today.mend() == 1
}

test "a mended section turns a bale back or gives way, just as it did in the morning" {
  (start, aim) = (Vector(10.0, 25.0), Aim(90, each(40..=50)))
  morning = play(fenced_field([start]), [aim])
  var today = day_with_a_gap([start])
  expect today.mend() == 1
  roll_out(edit today, 1, aim)
  expect today.bales[1] == morning.bales[0] and today.fences.is_down == morning.fences.is_down
  if aim.strength is 40 | 50 { expect today.fences.is_down[1] == (aim.strength == 50) }
}

test "a section that's broken a second time cracks, but is charged only once" {
  var today = day_with_a_gap([Vector(10.0, 25.0), Vector(10.0, 40.0)])
  expect today.mend() == 1 and today.push(1, Aim(90, 60))
  var heard = List<Happening>()
  while today.rolling_bale() is not none { heard += today.tick() }
  expect heard == [:crack_again] and today.fences.is_down == [false, true, false]
  expect today.fences.bill == 15 and today.mend() == 1 and today.fences.bill == 15
}

test "taking back undoes the mending since that push, and none from before it" {
  var today = day_with_a_gap([Vector(10.0, 29.0), Vector(10.0, 40.0)])
  expect today.mend() == 1
  mended = copy today.fences
  roll_out(edit today, 1, Aim(90, 70))
  expect today.mend() == 1 and today.fences.bill == 30
  expect today.take_back() == 1 and today.fences == mended
  expect today.take_back() == 0 and today.fences == Fences(3)
}
