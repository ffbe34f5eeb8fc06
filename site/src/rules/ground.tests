fn somewhere(x: u16, y: u16) -> Vector {
  Vector(F64(x) / 65535.0 * extent.x, F64(y) / 65535.0 * extent.y)
}

test "a tilted plane has its own height and slope everywhere" (x: u16, y: u16) {
  ground = Ground.survey(point => 5.0 + point.x * 0.1 - point.y * 0.25)
  point = somewhere(x, y)
  expect ground.height_at(point).is_near(5.0 + point.x * 0.1 - point.y * 0.25, 1e-9)
  expect ground.slope_at(point) == Vector(0.1, -0.25)
}

test "one raised peg makes a tent of flat facets" {
  ground = Ground.survey(point => if point == Vector(10.0, 10.0) { 1.0 } else { 0.0 })
  expect ground.height_at(Vector(10.0, 10.0)) == 1.0
  expect ground.height_at(Vector(10.75, 10.25)) == 0.25
  expect ground.slope_at(Vector(10.75, 10.25)) == Vector(-1.0, 0.0)
  expect ground.slope_at(Vector(10.25, 10.75)) == Vector(0.0, -1.0)
  expect ground.slope_at(Vector(10.25, 9.75)) == Vector(-1.0, 1.0)
  expect ground.height_at(Vector(10.75, 9.25)) == 0.0
}

test "there is no step where facets meet" (column: u8, y: u16) {
  ground = Ground.survey(point => (point.x / 3.0).sin() * (point.y / 2.0).cos())
  seam = Vector(F64(column % 80), somewhere(0, y).y)
  hair = Vector(1e-7, 0.0)
  expect ground.height_at(seam - hair).is_near(ground.height_at(seam + hair), 1e-6)
}
