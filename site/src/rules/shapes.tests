test "the nearest point of a line is never past its ends" {
  line = Line(Vector(2.0, 1.0), Vector(6.0, 1.0))
  expect line.nearest_to(Vector(3.0, 9.0)) == Vector(3.0, 1.0)
  expect line.nearest_to(Vector(-5.0, 0.0)) == line.from
  expect line.nearest_to(Vector(50.0, 0.0)) == line.to
}

test "no point of a line is nearer than the nearest, whichever way it runs" (spots: [(u8, u8); 3]) {
  points = spots.map(((x, y)) => Vector(F64(x), F64(y)))
  (from, to, point) = (points[0], points[1], points[2])
  (line, nearest) = (Line(from, to), Line(from, to).nearest_to(point))
  expect (from.distance_to(nearest) + nearest.distance_to(to)).is_near(from.distance_to(to), 1e-9)
  for step in 0..=20 {
    expect point.distance_to(nearest) <= point.distance_to(line.at(F64(step) / 20.0)) + 1e-9
  }
}

test "a line's pieces join up from end to end" {
  pieces = Line(Vector(0.0, 0.0), Vector(0.0, 15.0)).divide(4.0)
  expect pieces.map(piece => (piece.from.y, piece.to.y))
    == [(0.0, 3.75), (3.75, 7.5), (7.5, 11.25), (11.25, 15.0)]
}

test "a patch ends where its outline is drawn" (x: u8, y: u8) {
  patch = Patch(Vector(F64(x), F64(y)), 7.0, 3.0)
  for edge in patch.outline() {
    expect patch.has(patch.center.toward(edge, 0.99))
    expect not patch.has(patch.center.toward(edge, 1.01))
  }
}
