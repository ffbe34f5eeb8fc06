import random
import ./aim { Aim }
import ./bale { tipping_limit }
import ./day { Day }
import ./helpers { expect_no_leap, first_morning, play, roll, roll_out }
import ./motion { ticks_per_second }
import ./report { Report }

table perfect_pushes(place: Place) -> List<Aim> {
  :home_paddock  => [Aim(87, 70), Aim(88, 70), Aim(90, 70)]
  :sidelong      => [Aim(77, 55), Aim(61, 70), Aim(53, 80)]
  :gate_close    => [Aim(241, 55), Aim(273, 55), Aim(288, 55)]
  :mole_meadow   => [Aim(93, 90), Aim(100, 40), Aim(126, 100)]
  :the_scarp     => [Aim(103, 40), Aim(102, 40), Aim(97, 50)]
  :duck_bottom   => [Aim(77, 85), Aim(60, 85), Aim(101, 85), Aim(124, 85)]
  :skittle_alley => []
  :long_way_home => [Aim(83, 85), Aim(67, 95), Aim(56, 100), Aim(51, 80), Aim(34, 100)]
}

test "each field that needs no bumper can be won with three stars" {
  place = each(Place.all.filter(it => it != :skittle_alley))
  expect Report(play(place.field(), perfect_pushes(place))).stars() == 3
}

test "Skittle Alley can be won with three stars, by turning the last bale for each of the others" {
  var today = Day(Place.skittle_alley.field())
  for index, (bumper, bearing) in [(40, 90), (30, 76), (20, 51), (5, 5)] {
    today.turn(3, Aim(bumper, 50))
    roll_out(edit today, index, Aim(bearing, 80))
  }

  expect Report(today).stars() == 3
}

test "every bale starts on stubble, where it can be turned any way without tipping" {
  field = each(Place.all).field()
  for start in field.bales {
    expect field.surface_at(start) == :stubble
    expect field.ground.slope_at(start).length() < tipping_limit
  }
}

test "whatever the pushes, the bales come to rest inside the hedges" (
  place: Place,
  aims: [Aim; 3],
) {
  for bale in play(place.field(), aims).bales {
    expect 2.19 < bale.motion.position.x < 77.81 and 2.19 < bale.motion.position.y < 47.81
  }
}

test "no stretch of fence is laid twice, to be charged for twice" {
  sections = each(Place.all).field().fence_sections
  for section in sections {
    middle = section.at(0.5)
    expect sections.count(other => other.nearest_to(middle).distance_to(middle) < 1.0) == 1
  }
}

test "a bale that sinks with only its middle in The Gutter is in the report" {
  field = Place.skittle_alley.field()
  var today = first_morning(field)
  roll_out(edit today, 1, Aim(90, 30))
  bale = today.bales[1]
  expect bale.motion.ends().all(end => field.surface_at(end) == :stubble)
  expect bale.fate == :sunk and Report(today).ponds_visited == ["The Gutter"]
}

// A bale that's squeezed between two things sinks into one a little, but never by this much.
const most_squash = 0.45

fn expect_room_for(today: Day, index: Size) {
  (field, here) = (today.field, today.bales[index].motion.position)
  for other, bale in today.bales {
    if other == index or bale.fate == :delivered { continue }
    expect bale.motion.position.distance_to(here) > 2.4 - most_squash
  }

  for number, section in field.fence_sections {
    if today.fences.is_down[number] { continue }
    expect section.nearest_to(here).distance_to(here) > 1.3 - most_squash
  }

  expect field.barn.walls().all(wall => wall.nearest_to(here).distance_to(here) > 1.4 - most_squash)
  expect field.trees.all(tree => tree.distance_to(here) > 3.2 - most_squash)
}

test "in a whole day, no bale leaps or goes through anything, and only a section beside it breaks" (
  seed: u32,
) {
  set_time_limit(2m)
  var chance = random.new(seed)
  var today = Day(Place.all[chance.below(8)].field())
  var order = List.filled_by(today.bales.size, index => index)
  chance.shuffle(edit order)
  for index in order {
    expect today.push(index, Aim(chance.below(360), 10 + chance.below(91)))
    for _ in 0..120 * ticks_per_second {
      was_down = copy today.fences.is_down
      before = copy today.bales[index].motion
      _ = today.tick()
      expect_no_leap(before, today.bales[index].motion)
      expect_room_for(today, index)
      here = today.bales[index].motion.position
      for number, section in today.field.fence_sections {
        if today.fences.is_down[number] == was_down[number] { continue }
        expect section.nearest_to(here).distance_to(here) < 1.3 + most_squash
      }

      if today.rolling_bale() is none { break }
    }
  }

  expect today.is_over()
}

test "a bale that glances off Skittle Alley's fence beside a post pays nothing" {
  var today = Day(Place.skittle_alley.field())

  // It closes on the rails at 2.5 meters a second.
  roll_out(edit today, 3, Aim(293, 86))
  expect today.fences.bill == 0
}

test "a bale that hits Gate Close's fence beside a post breaks that section, and not the next" {
  today = play(Place.gate_close.field(), [Aim(277, 48)])
  expect today.fences.is_down[2] and today.fences.bill == 15
}

test "a bale that another has stopped against doesn't leap when it's given a gentle push" {
  var today = first_morning(Place.the_scarp.field())
  roll_out(edit today, 0, Aim(221, 35))
  expect today.push(2, Aim(238, 11))
  _ = today.tick()

  // At this speed it rolls about a centimeter in a tick.
  expect today.bales[2].motion.position.distance_to(today.field.bales[2]) < 0.02
}

// A push is left to roll for this many ticks, or until it stops.
type Deed = turn(bale: Size, aim: Aim) | push(bale: Size, aim: Aim, ticks: Int) | mend

fn carry_out(edit today: Day, deed: Deed) {
  match deed {
    :turn(index, aim) => today.turn(index, aim)
    :push(index, aim, ticks) => _ = roll(edit today, index, aim, ticks: ticks)
    :mend => _ = today.mend()
  }
}

// The model never undoes anything. It plays a new day, in which a push that was taken back is only
// a turn.
test "after any pushes and take-backs, the day is as if those pushes had never been made" (
  seed: u32,
) {
  set_time_limit(2m)
  var chance = random.new(seed)
  field = Place.all[chance.below(8)].field()
  var today = Day(field), deeds = List<Deed>()
  for _ in 0..12 {
    (index, aim) = (chance.below(field.bales.size), Aim(chance.below(360), 10 + chance.below(91)))
    if today.rolling_bale() is none
        and today.bales[index].fate == :waiting
        and chance.below(5) > 0 {
      deed: Deed = match chance.below(4) {
        0 => :turn(index, aim)
        1 => :push(index, aim, chance.below(4 * ticks_per_second))
        else => :push(index, aim, 120 * ticks_per_second)
      }

      carry_out(edit today, deed)
      deeds.push(deed)
    } else if deeds.find_last_where(it => it is :push(_, _, _)) is some(latest) {
      :push(pushed, pushed_aim, _) = copy deeds[latest] else panic("it isn't a push")
      deeds[latest] = :turn(pushed, pushed_aim)
      expect today.take_back() == pushed
    } else {
      expect today.take_back() is none
    }
  }

  var model = Day(field)
  for deed in deeds { carry_out(edit model, deed) }
  expect today == model
}

// Mends the fences, and expects just what the rule's words say.
fn expect_mending(edit today: Day) {
  before = copy today
  is_aiming = before.rolling_bale() is none and before.first_waiting_bale() is not none
  middles = before.bales.filter(it => it.fate != :delivered).map(it => it.motion.position)
  var mended = 0
  count = today.mend()
  for number, section in before.field.fence_sections {
    is_held = middles.any(middle => section.nearest_to(middle).distance_to(middle) <= 1.3)
    goes_up = is_aiming and before.fences.is_down[number] and not is_held
    expect today.fences.is_down[number] == (before.fences.is_down[number] and not goes_up)
    if goes_up { mended += 1 }
  }

  expect count == mended and today.bales == before.bales and Report(today) == Report(before)
}

// Few pushes at random break anything, so these are hard ones at a fence. The model forgets any
// mending that came after a push that's taken back, and keeps its own list of what has been down.
test "after any pushes, mending and take-backs, each section that has been down is charged once" (
  seed: u32,
) {
  set_time_limit(2m)
  var chance = random.new(seed)
  field = Place.all[chance.below(8)].field()
  target = field.fence_sections[chance.below(field.fence_sections.size)]
  var today = Day(field), deeds = List<Deed>()
  for _ in 0..12 {
    index = chance.below(field.bales.size)
    if chance.below(3) == 0 {
      expect_mending(edit today)
      deeds.push(:mend)
    } else if today.rolling_bale() is none and today.bales[index].fate == :waiting {
      bearing = Aim.from_arrow(target.at(chance.float()) - field.bales[index]).bearing
      ticks = (if chance.below(5) == 0 { 6 } else { 120 }) * ticks_per_second
      deed = Deed.push(index, Aim(bearing, 60 + chance.below(41)), ticks)
      carry_out(edit today, deed)
      deeds.push(deed)
    } else if deeds.find_last_where(it => it is :push(_, _, _)) is some(latest) {
      :push(pushed, aim, _) = copy deeds[latest] else panic("it isn't a push")
      deeds =
        deeds[..latest] + [Deed.turn(pushed, aim)] + deeds[latest + 1..].filter(it => it != :mend)
      expect today.take_back() == pushed
    }

    for other, bale in today.bales {
      if bale.fate != :delivered { expect_room_for(today, other) }
    }
  }

  var model = Day(field), fallen = Set<Int>()
  for deed in deeds {
    carry_out(edit model, deed)
    for number, is_down in model.fences.is_down {
      if is_down { _ = fallen.add(number) }
    }
  }

  expect today == model
  expect Report(today).sections_charged == fallen.size and Report(today).repairs == 15 * fallen.size
}
