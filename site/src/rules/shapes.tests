test "the nearest point of a line is never past its ends" {
  line = Line(Vector(2.0, 1.0), Vector(6.0, 1.0))
  expect line.nearest_to(Vector(3.0, 9.0)) == Vector(3.0, 1.0)
  expect line.nearest_to(Vector(-5.0, 0.0)) == line.from
  expect line.nearest_to(Vector(50.0, 0.0)) == line.to
}

test "a line's pieces join up from end to end" {
  pieces = Line(Vector(0.0, 0.0), Vector(0.0, 15.0)).divide(4.0)
  expect pieces.map(piece => (piece.from.y, piece.to.y))
    == [(0.0, 3.75), (3.75, 7.5), (7.5, 11.25), (11.25, 15.0)]
}

test "a patch ends where its outline is drawn" (x: u8, y: u8) {
  patch = Patch(Vector(F64(x), F64(y)), 7.0, 3.0)
  for edge in patch.outline() {
    expect patch.has(patch.center.toward(edge, 0.99))
    expect not patch.has(patch.center.toward(edge, 1.01))
  }
}
