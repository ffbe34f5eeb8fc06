import ./farm { Place }
import ./helpers { roll_out }

fn tries_of(aims: [Aim]) -> Tries {
  var tries = Tries()
  for number, aim in aims {
    tries.add(Try { aim, ending: :cut_short, sections_broken: number, path: [] })
  }

  tries
}

test "the last three tries are listed, newest first" {
  tries = tries_of([Aim(1, 50), Aim(2, 50), Aim(2, 51), Aim(3, 50)])
  expect tries.listed.map(it => it.aim) == [Aim(3, 50), Aim(2, 51), Aim(2, 50)]
}

test "a try with a listed aim replaces that one, goes to the top and pushes no other out" {
  (bearing, numbers) = each((1, [3, 2, 1]), (2, [3, 2, 0]), (3, [3, 1, 0]))
  tries = tries_of([Aim(1, 50), Aim(2, 50), Aim(3, 50), Aim(bearing, 50)])
  expect tries.listed.map(it => it.sections_broken) == numbers
}

test "a try counts just the sections that its own push broke" {
  var today = Day(Place.gate_close.field())
  roll_out(edit today, 0, Aim(270, 100))
  roll_out(edit today, 2, Aim(260, 100))
  latest = latest_try(today, [])
  expect today.fences.down_count() == 4 and latest.sections_broken == 2
  expect latest.aim == Aim(260, 100) and latest.ending == :at_rest(:stranded, false)
}

test "a try that's still rolling is cut short, with its sections and its path so far" {
  var today = Day(Place.home_paddock.field())
  expect today.push(1, Aim(110, 100))
  while today.fences.bill == 0 { _ = today.tick() }
  latest = latest_try(today, [Vector(40.0, 30.0)])
  expect latest.ending == :cut_short and latest.sections_broken == 1
  expect latest.path == [today.field.bales[1], Vector(40.0, 30.0), today.bales[1].motion.position]
}

test "a try counts a mended section that it broke again" {
  var today = Day(Place.gate_close.field())
  roll_out(edit today, 0, Aim(270, 100))
  expect today.mend() == 2
  roll_out(edit today, 1, Aim(290, 100))
  expect today.fences.charged_count() == 2 and latest_try(today, []).sections_broken == 2
}
