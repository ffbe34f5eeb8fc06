test "landforms add up" {
  top = Vector(50.0, 25.0)
  land = shape([:tilt(Vector(-0.1, 0.0)), :hill(top, 5.0, 3.0)], [])
  expect land.height_at(top) == 22.0
  expect land.height_at(Vector(10.0, 25.0)) == 23.0
}

test "a ridge is as high all along its crest" {
  land = shape([:ridge(Line(Vector(20.0, 10.0), Vector(60.0, 10.0)), 4.0, 2.0)], [])
  expect land.height_at(Vector(each(20.0, 37.0, 60.0), 10.0)) == 22.0
  expect land.height_at(Vector(37.0, 40.0)) == 20.0
}

test "a terrace is level, and the hillside goes on beyond it" {
  land = shape([:tilt(Vector(0.1, 0.0))], [Patch(Vector(30.0, 20.0), 5.0, 5.0)])
  expect land.slope_at(Vector(32.5, 21.0)) == Vector {}
  expect land.slope_at(Vector(60.0, 21.0)) == Vector(0.1, 0.0)
}

test "a bank has its high ground on the right" {
  land = shape([:bank(Line(Vector(40.0, 0.0), Vector(40.0, 50.0)), 2.0, 3.0)], [])
  expect [5.0, 40.0, 75.0].map(x => land.height_at(Vector(x, 9.0))) == [21.5, 20.0, 18.5]
}
